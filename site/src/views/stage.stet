// The picture of the colony.
import browser
import ../paint/arrows
import ../paint/brush
import ../paint/scene { Frame, Look }
import ../paint/seabed
import ../paint/sprites { Sprites }
import ../rules/layout
import ../state/game
import ../state/pick
import ../state/graphics
import ../state/playback
import ../state/finale
import ./markers { Markers }
import ./tree_controls { TreeControls }

live looks = List.filled_by(game.shown.colony.size(), crab => Look {
  is_lit: game.current.is_lit(crab),
  is_faded: not pick.can_point_at(crab) and pick.subject != crab,
  head_start: finale.head_start(crab),
})

live links = if game.is_revealed {
  arrows.of_reveal(game.current, pick.compared, finale.growth)
} else {
  arrows.of_guesses(game.current)
}

live frame = Frame {
  time: playback.time,
  arranged: finale.arranged,
  looks: @looks,
  lamps: game.current.lamps,
  // The family tree has no room for them.
  lamp_opacity: 1.0 - finale.walked,
  arrows: @links,
  water_opacity: 1.0 - 0.8 * finale.walked,
}

pub view Stage() {
  // The canvases have this many pixels for each of the layout's units.
  var scale: F64? = none

  fn follow_size(element: HTMLElement) {
    @scale = scale_for(element)
    ResizeObserver(_ => @scale = scale_for(element)).observe(element)
  }

  <div class="stage" on.mount={follow_size(element)}>
    if @scale is some(scale) {
      <Picture key="{game.colony_key} {scale} {graphics.restorations}" scale={scale}/>
    }
    if game.is_revealed { <TreeControls/> }
    <Markers
      key={game.colony_key}
      arranged={finale.arranged}
      is_family_tree={finale.is_family_tree}
    />
    if game.is_revealed and @scale is some(scale) {
      <Delays key="{scale} {graphics.restorations}" scale={scale}/>
    }
  </div>
}

// It goes in steps of an eighth, so that dragging the window's edge seldom repaints the seabed.
fn scale_for(element: HTMLElement) -> F64 {
  pixels = F64(element.client_width) * window.device_pixel_ratio
  ((8.0 * pixels / layout.width).ceil() / 8.0).clamp(0.5, 2.0)
}

view Picture(scale: F64) {
  <canvas
    class.dimmed={finale.is_family_tree}
    aria-hidden="true"
    on.mount={paint_seabed(element, scale)}
  ></canvas>
  <canvas
    class="crabs"
    role="img"
    aria-label="{game.shown.colony.size()} yeti crabs wave their claws around a vent"
    on.mount={await animate(element, scale)}
  ></canvas>
}

fn paint_seabed(canvas: HTMLCanvasElement, scale: F64) {
  pen = brush.pen_for(canvas, layout.width, layout.height, scale) else return
  seabed.paint(pen, layout.vent(game.shown), game.shown.source())
}

fn animate(canvas: HTMLCanvasElement, scale: F64) {
  pen = brush.pen_for(canvas, layout.width, layout.height, scale) else return
  parts = Sprites()
  loop {
    painted = (@frame, game.film)
    scene.paint(pen, parts, game.film.clips(game.shown.dances), painted.0)
    await until (@frame, game.film) != painted
  }
}

// The arrows' delays have a canvas of their own, in front of the crabs' names, flags and rings.
view Delays(scale: F64) {
  live wanted = (@links, finale.arranged)

  fn keep_painted(canvas: HTMLCanvasElement) {
    pen = brush.pen_for(canvas, layout.width, layout.height, scale) else return
    loop {
      painted = @wanted
      arrows.paint_delays(pen, painted.0, painted.1)
      await until @wanted != painted
    }
  }

  <canvas class="delays" aria-hidden="true" on.mount={await keep_painted(element)}></canvas>
}
