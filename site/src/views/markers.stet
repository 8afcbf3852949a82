// A button lies over each crab, so that it can be reached by a pointer, a key or a screen reader.
import icons { Icon }
import ../rules/colony { CrabId, leader }
import ../rules/layout { Layout, Point }
import ../state/game

pub view Markers(arranged: Layout, is_family_tree: Bool) {
  live crabs = game.shown.colony.in_reading_order()

  <div
    class.revealed={game.is_revealed}
    class.family-tree={is_family_tree}
    role="group"
    aria-label="Crabs"
  >
    for crab in @crabs {
      <Marker crab={crab} place={arranged.places[crab]} size={arranged.spacing}/>
    }
  </div>
}

view Marker(crab: CrabId, place: Point, size: F64) {
  <button
    class="plain marker"
    class.named={game.compared.has(crab)}
    class.subject={game.subject == crab}
    aria-pressed={game.chosen == crab}
    disabled={not game.can_point_at(crab)}
    style.left="{100.0 * place.x / layout.width}%"
    style.top="{100.0 * place.y / layout.height}%"
    style.width="{86.0 * size / layout.width}%"
    on.click={game.point_at(crab)}
  >
    <span class="name">{game.name_of(crab)}</span>
    if game.current.accused() == crab {
      <span class="flag accused" role="img" aria-label="whom you accused">
        <Icon name={icons.pointer}/>
      </span>
    }
    if game.is_revealed and crab == leader {
      <span class="flag crown" role="img" aria-label="the leader"><Icon name={icons.crown}/></span>
    }
  </button>
}
