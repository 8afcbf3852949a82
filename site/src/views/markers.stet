// A button lies over each crab, so that it can be reached by a pointer, a key or a screen reader.
import browser
import icons { Icon }
import ../paint/arrows
import ../paint/guess_labels
import ../paint/labels { Label, Labels, Request }
import ../paint/reveal_labels
import ../rules/colony { CrabId, leader }
import ../rules/layout { Layout, Point }
import ../state/finale
import ../state/game
import ../state/pick

const least_flag_pixels = 16.0
const percent_per_unit = 100.0 / layout.width

pub view Markers(arranged: Layout, is_family_tree: Bool) {
  // These are in pixels. The names are measured, since their font is the device's.
  var picture_width = 0.0
  var name_sizes = Map<CrabId, Point>()

  live crabs = game.shown.colony.in_reading_order()
  live placed = place_labels(@picture_width, @name_sizes)

  <div
    class.revealed={game.is_revealed}
    class.family-tree={is_family_tree}
    role="group"
    aria-label="Crabs"
    on.mount={ResizeObserver(_ => @picture_width = size_of(element).x).observe(element)}
  >
    for crab in @crabs {
      <Marker
        crab={crab}
        place={arranged.places[crab]}
        size={arranged.spacing}
        placed={@placed}
        on.measure_name={@name_sizes[crab] = value}
      />
    }
  </div>
}

fn size_of(element: HTMLElement) -> Point {
  bounds = element.get_bounding_client_rect()
  Point { x: bounds.width, y: bounds.height }
}

data Placed { labels: Labels, crown: Label? = none }

// The places are chosen for the grown tree and the settled crabs, so that they don't flicker.
fn place_labels(picture_width: F64, name_sizes: Map<CrabId, Point>) -> Placed? {
  if picture_width == 0.0 { return none }
  pixel = layout.width / picture_width
  match game.current.phase {
    :watching => none
    :linking(accused) => Placed {
      labels: guess_labels.place(request(accused, [accused], name_sizes, pixel)),
    }
    :revealed(accused) => {
      wanted = request(accused, [pick.subject else leader, leader, accused], name_sizes, pixel)
      found = reveal_labels.place(wanted, finale.is_family_tree)
      Placed { labels: found.labels, crown: found.crown }
    }
  }
}

// The `foremost` crabs' names are placed first. A `pixel` is that many of the layout's units.
fn request(
  accused: CrabId,
  foremost: [CrabId],
  name_sizes: Map<CrabId, Point>,
  pixel: F64,
) -> Request {
  var names = Map<CrabId, Point>()
  for crab in foremost + pick.compared {
    if name_sizes.get(crab) is some(size) { names[crab] = size * pixel }
  }

  Request {
    arranged: finale.settled,
    arrows: arrows.of_round(game.current, pick.compared, 1.0),
    accused,
    flag_size: max(least_flag_pixels * pixel, 0.22 * finale.settled.spacing),
    names,
  }
}

view Marker(crab: CrabId, place: Point, size: F64, placed: Placed?, on.measure_name: Point) {
  live name: Label? = placed?.labels.names.get(crab)

  // In the family tree, a name that was left off shows to the right, unless the picture's edge or
  // its crab's flag is there.
  live is_leftward = place.x > 0.8 * layout.width
    or (game.current.accused() == crab
      and placed is some(all)
      and all.labels.accused.center.x > place.x)

  <button
    class="plain marker"
    class.named={if game.is_revealed { @name is not none } else { pick.compared.has(crab) }}
    class.subject={pick.subject == crab}
    aria-pressed={pick.chosen == crab}
    disabled={not pick.can_point_at(crab)}
    style.left="{100.0 * place.x / layout.width}%"
    style.top="{100.0 * place.y / layout.height}%"
    style.width="{86.0 * size / layout.width}%"
    on.click={pick.point_at(crab)}
  >
    <Pinned
      class="name"
      class.leftward={@is_leftward}
      crab={crab}
      label={@name}
      on.mount={ResizeObserver(_ => on.measure_name(size_of(element))).observe(element)}
    >
      {game.name_of(crab)}
    </Pinned>
    if game.current.accused() == crab {
      <Pinned
        class="flag accused"
        crab={crab}
        label={placed?.labels.accused}
        role="img"
        aria-label="whom you accused"
      >
        <Icon name={icons.pointer}/>
      </Pinned>
    }
    if game.is_revealed and crab == leader {
      <Pinned
        class="flag crown"
        crab={crab}
        label={placed?.crown}
        role="img"
        aria-label="the leader"
      >
        <Icon name={icons.crown}/>
      </Pinned>
    }
  </button>
}

// A name or a flag. With no label, it goes where the styles put it.
view Pinned(crab: CrabId, label: Label?, children: view(), ...span) {
  live offset = label.map(it => (it.center - finale.settled.places[crab]) * percent_per_unit)
  live to_shell = label.map(it => finale.settled.shell(crab) - it.center)

  <span
    class.placed={label is not none}
    style.--x={@offset?.x}
    style.--y={@offset?.y}
    style.--width={label.map(it => it.size.x * percent_per_unit)}
    style.--turn={@to_shell.map(it => it.x.atan2(-it.y))}
    ...
  >
    children()
  </span>
}
