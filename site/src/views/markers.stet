// A button lies over each crab, so that it can be reached by a pointer, a key or a screen reader.
import ../rules/colony { CrabId }
import ../rules/layout { Layout, Point }
import ../state/game

pub view Markers(arranged: Layout) {
  live crabs = game.shown.colony.in_reading_order()

  <div class="markers" role="group" aria-label="Crabs">
    for crab in @crabs {
      <Marker crab={crab} place={arranged.places[crab]} size={arranged.spacing}/>
    }
  </div>
}

view Marker(crab: CrabId, place: Point, size: F64) {
  <button
    class="plain marker"
    class.named={game.compared.has(crab)}
    aria-pressed={game.picked == crab}
    style.left="{100.0 * place.x / layout.width}%"
    style.top="{100.0 * place.y / layout.height}%"
    style.width="{86.0 * size / layout.width}%"
    on.click={game.point_at(crab)}
  >
    <span class="name">{game.name_of(crab)}</span>
  </button>
}
