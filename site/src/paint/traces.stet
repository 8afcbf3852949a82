// Each crab's last ten seconds as a ribbon, with the present at the right. The ribbon's top edge
// follows the left claw, and its bottom edge the right one.
import browser
import math { tau }
import ../rules/colony { CrabId }
import ../rules/dance
import ../rules/film { Clip }
import ../rules/layout { Point }
import ../rules/recording
import ./brush { Pen }
import ./colors

pub const width = 366.0
pub const row_height = 48.0

// With this many ticks in view, each of a crab's hiccups shows exactly once.
const window_ticks = recording.hiccup_period
const tick_width = 3.0
const right_edge = 362.0
const left_edge = right_edge - F64(window_ticks) * tick_width
const midline = 29.0
const claw_reach = 15.0

// A row with a head start is drawn that many ticks into its future.
pub data Row {
  crab: CrabId,
  is_lit: Bool = true,
  gap: Int? = none,
  delay: Int? = none,
  head_start: F64 = 0.0,
}

pub data Chart { rows: List<Row>, shows_hiccups: Bool = false }

pub fn Chart.height(self) -> F64 { F64(@rows.size) * row_height }

pub fn paint(pen: Pen, chart: Chart, clips: [Clip], time: F64) {
  pen.clear_rect(0, 0, width, chart.height())
  pen.save()
  pen.begin_path()
  pen.rect(left_edge, 0, width - left_edge, chart.height())
  pen.clip()
  if chart.rows.first() is some(top) and top.is_lit {
    paint_guides(pen, clips[top.crab], time, chart.height())
  }

  for row in chart.rows {
    if row.is_lit {
      (clip, own_time) = (clips[row.crab], time + row.head_start)
      paint_ribbon(pen, clip, own_time)
      if chart.shows_hiccups { paint_hiccups(pen, clip, own_time) }
      if row.delay is some(delay) and row.head_start == 0.0 { paint_delays(pen, clip, time, delay) }
    }

    pen.translate(0, row_height)
  }

  pen.restore()
}

fn x_of(tick: Int, time: F64) -> F64 { right_edge - (time - F64(tick)) * tick_width }

fn ticks_in_view(time: F64) -> List<Int> {
  List.filled_by(window_ticks + 1, index => dance.tick_at(time) - window_ticks + index)
}

fn changes_in_view(clip: Clip, time: F64) -> List<Int> {
  ticks_in_view(time).filter(tick => clip.is_change(tick))
}

// A line drops from each of the top crab's changes of rhythm, to compare the others with.
fn paint_guides(pen: Pen, clip: Clip, time: F64, height: F64) {
  pen.stroke_style = "rgb(255 243 224 / 0.45)"
  pen.line_width = 1
  for tick in changes_in_view(clip, time) {
    x = x_of(tick, time)
    brush.line(pen, Point { x, y: 0.0 }, Point { x, y: height })
  }
}

fn paint_ribbon(pen: Pen, clip: Clip, time: F64) {
  first = ticks_in_view(time).first_where(tick => clip.pose(tick) is not none) else return
  bounds = [first] + changes_in_view(clip, time) + [dance.tick_at(time)]
  for i in 1..bounds.size { paint_phrase(pen, clip, time, bounds[i - 1], bounds[i]) }
}

fn paint_phrase(pen: Pen, clip: Clip, time: F64, from: Int, to: Int) {
  opening = clip.pose(from) else return
  pen.begin_path()
  for tick in from..=to {
    if clip.pose(tick) is some(pose) { pen.line_to(x_of(tick, time), midline - reach(pose.left)) }
  }

  for tick in reverse from..=to {
    if clip.pose(tick) is some(pose) { pen.line_to(x_of(tick, time), midline + reach(pose.right)) }
  }

  pen.fill_style = colors.of_rhythm(opening.rhythm).css()
  pen.fill()
}

fn reach(height: Int) -> F64 { 1.0 + claw_reach * F64(height) / 100.0 }

fn paint_hiccups(pen: Pen, clip: Clip, time: F64) {
  pen.stroke_style = "white"
  pen.line_width = 1.4

  // The oldest tick is a whole period before the newest, so a ring there would be counted twice.
  for tick in ticks_in_view(time)[1..] {
    if not clip.is_hiccup(tick) { continue }
    pen.begin_path()
    pen.arc(x_of(tick, time), 8, 2.8, 0, tau)
    pen.stroke()
  }
}

// A bar runs from each of the model's changes of rhythm to the follower's.
fn paint_delays(pen: Pen, clip: Clip, time: F64, delay: Int) {
  pen.fill_style = "#fff3e0"
  pen.font = "bold 11px system-ui, sans-serif"
  for tick in changes_in_view(clip, time) {
    (from, to) = (x_of(tick - delay, time), x_of(tick, time))
    pen.fill_rect(from, 5.5, to - from, 3.5)
    pen.fill_rect(from, -6, 1, 12)
    pen.fill_rect(to - 1.0, 6, 1, midline - 6.0)
    pen.fill_text("+{delay}", to + 4.0, 11)
  }
}
