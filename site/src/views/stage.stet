// The picture of the colony.
import browser
import ../paint/arrows
import ../paint/brush
import ../paint/scene { Frame, Look }
import ../paint/seabed
import ../paint/sprites { Sprites }
import ../rules/layout
import ../state/game
import ../state/pick
import ../state/playback
import ../state/finale
import ./canvas { Canvas }
import ./markers { Markers }
import ./tree_controls { TreeControls }

live looks = List.filled_by(game.shown.colony.size(), crab => Look {
  is_lit: game.current.is_lit(crab),
  is_faded: not pick.can_point_at(crab) and pick.subject != crab,
  head_start: finale.head_start(crab),
})

live links = arrows.of_round(game.current, pick.compared, finale.growth)

live frame = Frame {
  time: playback.time,
  arranged: finale.arranged,
  looks: @looks,
  lamps: game.current.lamps,
  // The family tree has no room for them.
  lamp_opacity: 1.0 - finale.walked,
  arrows: @links,
  water_opacity: 1.0 - 0.8 * finale.walked,
}

pub view Stage() {
  // The canvases have this many pixels for each of the layout's units.
  var scale: F64? = none

  fn follow_size(element: HTMLElement) {
    @scale = scale_for(element)
    ResizeObserver(_ => @scale = scale_for(element)).observe(element)
  }

  <div class="stage" on.mount={follow_size(element)}>
    if @scale is some(scale) {
      <Picture key="{game.colony_key} {scale}" scale={scale}/>
    }
    if game.is_revealed { <TreeControls/> }
    <Markers
      key={game.colony_key}
      arranged={finale.arranged}
      is_family_tree={finale.is_family_tree}
    />
    // The arrows' delays have a canvas of their own, in front of the crabs' names, flags and rings.
    if game.is_revealed and @scale is some(scale) {
      <Canvas
        key="{scale}"
        class="delays"
        aria-hidden="true"
        on.mount={await paint_delays(element, scale)}
      />
    }
  </div>
}

// It goes in steps of an eighth, so that dragging the window's edge seldom repaints the seabed.
fn scale_for(element: HTMLElement) -> F64 {
  pixels = F64(element.client_width) * window.device_pixel_ratio
  ((8.0 * pixels / layout.width).ceil() / 8.0).clamp(0.5, 2.0)
}

view Picture(scale: F64) {
  <Canvas
    class="seabed"
    class.dimmed={finale.is_family_tree}
    aria-hidden="true"
    on.mount={paint_seabed(element, scale)}
  />
  <Canvas
    class="crabs"
    role="img"
    aria-label="{game.shown.colony.size()} yeti crabs wave their claws around a vent"
    on.mount={await paint_crabs(element, scale)}
  />
}

fn paint_seabed(element: HTMLCanvasElement, scale: F64) {
  pen = brush.pen_for(element, layout.width, layout.height, scale) else return
  seabed.paint(pen, layout.vent(game.shown), game.shown.source())
}

fn paint_crabs(element: HTMLCanvasElement, scale: F64) {
  pen = brush.pen_for(element, layout.width, layout.height, scale) else return
  parts = Sprites()
  for image in parts.canvases() { canvas.watch_offscreen(image) }
  await canvas.keep_painted(
    () => (@frame, game.film),
    ((now, film)) => scene.paint(pen, parts, film.clips(game.shown.dances), now),
  )
}

fn paint_delays(element: HTMLCanvasElement, scale: F64) {
  pen = brush.pen_for(element, layout.width, layout.height, scale) else return
  await canvas.keep_painted(
    () => (@links, finale.arranged),
    ((all, arranged)) => arrows.paint_delays(pen, all, arranged),
  )
}
