// The picture of the colony.
import browser
import ../paint/arrows
import ../paint/brush { Pen }
import ../paint/scene { Frame, Look }
import ../paint/seabed
import ../paint/sprites { Sprites }
import ../rules/layout
import ../state/game
import ../state/playback
import ../state/finale
import ./markers { Markers }
import ./tree_controls { TreeControls }

live looks = List.filled_by(game.shown.colony.size(), crab => Look {
  is_lit: game.current.is_lit(crab),
  is_faded: not game.can_point_at(crab) and game.subject != crab,
  head_start: finale.head_start(crab),
})

live links = if game.is_revealed {
  arrows.of_mistakes(game.current) + arrows.of_tree(game.shown.colony, game.compared, finale.growth)
} else {
  arrows.of_guesses(game.current)
}

live frame = Frame {
  time: playback.time,
  arranged: finale.arranged,
  looks: @looks,
  arrows: @links,
  water_opacity: 1.0 - 0.8 * finale.walked,
}

pub view Stage() {
  <div class="stage" key={"{game.shown.dive.name} {game.shown.seed}"}>
    <canvas
      class.dimmed={finale.is_family_tree}
      aria-hidden="true"
      on.mount={paint_seabed(element)}
    ></canvas>
    <canvas
      class="crabs"
      role="img"
      aria-label="{game.shown.colony.size()} yeti crabs wave their claws around a vent"
      on.mount={await animate(element)}
    ></canvas>
    if game.is_revealed { <TreeControls/> }
    <Markers arranged={finale.arranged} is_family_tree={finale.is_family_tree}/>
  </div>
}

fn pen_for(canvas: HTMLCanvasElement) -> Pen? {
  brush.pen_for(canvas, layout.width, layout.height, window.device_pixel_ratio.clamp(1.25, 1.75))
}

fn paint_seabed(canvas: HTMLCanvasElement) {
  pen = pen_for(canvas) else return
  seabed.paint(pen, layout.vent(game.shown), game.shown.seed)
}

fn animate(canvas: HTMLCanvasElement) {
  pen = pen_for(canvas) else return
  parts = Sprites()
  loop {
    painted = @frame
    scene.paint(pen, parts, game.shown.dances, painted)
    await until @frame != painted
  }
}
