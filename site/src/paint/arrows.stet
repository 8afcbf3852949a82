// An arrow runs the way that the moves do, from a model to the crab that copies it.
import browser
import ../rules/colony { Colony, CrabId }
import ../rules/layout { Circle, Layout, Point }
import ../rules/round { Round }
import ./brush { Pen }

const ink = "#07111c"
const head_length = 12.0
const delay_radius = 8.5

// A mistake runs to one side of the line between its crabs, since real links may lie along that.
pub table Kind | color: Str | thickness: F64 | sidestep: F64 {
  guess        | "#fff3e0"  | 3.2            | 0.0
  mistake      | "#ff5d6c"  | 2.2            | 11.0
  link         | "#a9c6d9"  | 2.2            | 0.0
  picked_link  | "#ffab5e"  | 4.2            | 0.0
}

// `drawn` is the share of the arrow's length that shows.
pub data Arrow { model: CrabId, follower: CrabId, kind: Kind, delay: Int? = none, drawn: F64 = 1.0 }

// A round shows its guesses, until the reveal shows the wrong ones and the tree.
pub fn of_round(played: Round, picked: [CrabId], growth: F64) -> List<Arrow> {
  if played.phase is not :revealed(_) { return of_guesses(played) }
  of_mistakes(played) + of_tree(played.puzzle.colony, picked, growth)
}

fn of_guesses(played: Round) -> List<Arrow> {
  played.questions.filter_map(question => {
    some(Arrow { model: try question.answer, follower: question.crab, kind: :guess })
  })
}

fn of_mistakes(played: Round) -> List<Arrow> {
  of_guesses(played)
    .filter(arrow => played.puzzle.colony.model_of(arrow.follower) != arrow.model)
    .map(arrow => Arrow { ..arrow, kind: :mistake })
}

// As `growth` goes from 0 to 1, the tree spreads from the leader just as a move does.
pub fn of_tree(crabs: Colony, picked: [CrabId], growth: F64) -> List<Arrow> {
  claim every arrow in result {
    arrow.follower < crabs.size()
      and crabs.crabs[arrow.follower].link is some(link)
      and arrow.model == link.model
      and arrow.delay == link.delay
  }

  // The grown tree has every link. A vast lag would be rounded as a float, but no puzzle has one.
  claim if growth == 1.0 and (every id in 0..crabs.size() { crabs.exact_lag(id) < 1000 }) {
    every follower in 1..crabs.size() { result.any(arrow => arrow.follower == follower) }
  }

  lags = List.filled_by(crabs.size(), id => crabs.lag(id))
  reached = growth * F64(lags.max() else 0)
  var found = List<Arrow>()
  for follower, crab in crabs.crabs {
    invariant if growth == 1.0 and lags.all(lag => lag < 1000) {
      every done in 1..follower { found.any(arrow => arrow.follower == done) }
    }

    link = crab.link else continue
    prove lags[link.model] < lags[follower] <= (lags.max() else 0)
    drawn = min((reached - F64(lags[link.model])) / F64(link.delay), 1.0)
    prove if growth == 1.0 and lags.all(lag => lag < 1000) { drawn > 0.0 }
    kind = if picked.has(follower) { Kind.picked_link } else { Kind.link }
    if drawn > 0.0 {
      found.push(Arrow { model: link.model, follower, kind, delay: link.delay, drawn })
    }
  }

  found
}

pub fn paint(pen: Pen, all: [Arrow], arranged: Layout) {
  for arrow in back_to_front(all) {
    (from, to) = ends(arrow, arranged)
    (tip, along) = (from.toward(to, arrow.drawn), direction(from, to))
    paint_shaft(pen, arrow.kind, from, tip - along * head_length)
    paint_head(pen, arrow.kind, tip, along)
  }
}

pub fn paint_delays(pen: Pen, all: [Arrow], arranged: Layout) {
  pen.clear_rect(0, 0, layout.width, layout.height)
  for arrow in all {
    delay = arrow.delay else continue
    if arrow.drawn > 0.6 { paint_delay(pen, arrow.kind, middle(arrow, arranged), delay) }
  }
}

// What a name or a flag has to keep off: each delay, and the head of each arrow that stands out.
pub fn to_keep_in_sight(all: [Arrow], arranged: Layout) -> List<Circle> {
  var found = List<Circle>()
  for arrow in all {
    if arrow.delay is not none {
      found.push(Circle { center: middle(arrow, arranged), radius: delay_radius })
    }

    if arrow.kind != :link { found.push(around_head(arrow, arranged)) }
  }

  found
}

// This circle goes through the three corners of the widest head.
fn around_head(arrow: Arrow, arranged: Layout) -> Circle {
  (from, to) = ends(arrow, arranged)
  radius = 0.71 * head_length
  Circle { center: to - direction(from, to) * radius, radius }
}

// In the family tree, any link may happen to lie where a mistake runs.
fn back_to_front(all: [Arrow]) -> List<Arrow> { all.sorted_by(arrow => arrow.kind == :mistake) }

// Any nearer to their model, the delays of two followers could overlap in a wide family tree.
fn middle(arrow: Arrow, arranged: Layout) -> Point {
  (from, to) = ends(arrow, arranged)
  from.toward(to, 0.5)
}

// Two crabs may be at the same point as they walk past each other.
fn direction(from: Point, to: Point) -> Point { (to - from) / max(from.distance_to(to), 1.0) }

fn quarter_turn(along: Point) -> Point { Point { x: -along.y, y: along.x } }

// An arrow stops short of both shells.
fn ends(arrow: Arrow, arranged: Layout) -> (Point, Point) {
  (from, to) = (arranged.shell(arrow.model), arranged.shell(arrow.follower))
  gap = arranged.spacing * 0.18 / max(from.distance_to(to), arranged.spacing * 0.4)
  aside = quarter_turn(direction(from, to)) * arrow.kind.sidestep
  (from.toward(to, gap) + aside, to.toward(from, gap) + aside)
}

fn paint_shaft(pen: Pen, kind: Kind, from: Point, to: Point) {
  pen.save()
  if kind == :mistake { pen.set_line_dash([3, 7]) }
  for (color, thickness) in [(ink, kind.thickness + 3.0), (kind.color, kind.thickness)] {
    pen.stroke_style = color
    pen.line_width = thickness
    brush.line(pen, from, to)
  }

  pen.restore()
}

fn paint_head(pen: Pen, kind: Kind, tip: Point, along: Point) {
  neck = tip - along * head_length
  across = quarter_turn(along) * (3.5 + kind.thickness)
  brush.path(pen, [neck + across, tip, neck - across])
  pen.stroke_style = ink
  pen.line_width = 3
  pen.stroke()
  pen.fill_style = kind.color
  pen.fill()
}

fn paint_delay(pen: Pen, kind: Kind, center: Point, delay: Int) {
  pen.fill_style = kind.color
  brush.dot(pen, center, delay_radius)
  pen.fill_style = ink
  pen.font = "bold 13px system-ui, sans-serif"
  pen.text_align = :center
  pen.fill_text("{delay}", center.x, center.y + 4.6)
}
