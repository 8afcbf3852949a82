// Some crabs' traces, one above another. Each row is a button that stands for its crab.
import browser
import ../paint/brush
import ../paint/traces { Chart }
import ../rules/gap
import ../state/game
import ../state/pick
import ../state/playback
import ./canvas { Canvas }

pub view TraceList(chart: Chart, label: Str) {
  live wanted = (chart, playback.time, game.film)

  fn paint_traces(element: HTMLCanvasElement) {
    scale = window.device_pixel_ratio.clamp(2.0, 3.0)
    pen = brush.pen_for(element, traces.width, chart.height(), scale) else return
    await canvas.keep_painted(
      () => @wanted,
      ((rows, time, film)) => traces.paint(pen, rows, film.clips(game.shown.dances), time),
    )
  }

  <div class="traces" role="group" aria-label={label}>
    <div class="rows">
      for row in chart.rows key row.crab {
        <button
          class="plain trace"
          aria-pressed={pick.chosen == row.crab}
          disabled={not pick.can_point_at(row.crab)}
          on.click={pick.point_at(row.crab)}
        >
          <strong>{game.name_of(row.crab)}</strong>
          if row.gap is some(ticks) { <small class="gap">{gap.describe(ticks)}</small> }
          if row.delay is some(delay) { <small>{delay.with_noun("tick", "ticks")}</small> }
          if not row.is_lit { <em>"in the dark"</em> }
        </button>
      }
    </div>
    // A new canvas has its shape from the start, or the panel would lose its scroll position.
    <Canvas
      class="ribbons"
      aria-hidden="true"
      style.aspect-ratio="{traces.width} / {chart.height()}"
      key={chart.rows.size}
      on.mount={await paint_traces(element)}
    />
  </div>
}
