// Where the names and the accused's flag go during the questions.
import ../rules/colony { CrabId }
import ../rules/layout { Layout, Point }
import ./arrows
import ./labels { Label, Labels, Request, Room, Side, around, leaves_in_sight }

// A label stays in its usual place, unless a guess's head is there.
pub fn place(wanted: Request) -> Labels {
  spec heads = arrows.to_keep_in_sight(wanted.arrows, wanted.arranged)
  claim every _, name in result.names { leaves_in_sight(name, heads) }

  arranged = wanted.arranged
  flag = over_claws(arranged, wanted.accused, wanted.flag_size)
  usual = wanted.names.map((crab, size) => over_legs(arranged, crab, size))
  in_sight = arrows.to_keep_in_sight(wanted.arrows, arranged)
  staying = (usual + [flag]).filter(label => leaves_in_sight(label, in_sight))
  var room = Room { in_sight, taken: staying }
  accused = stay_or_move(edit room, arranged, wanted.accused, flag) else flag
  var names = Map<CrabId, Label>()
  for crab, size in wanted.names {
    if stay_or_move(edit room, arranged, crab, over_legs(arranged, crab, size)) is some(name) {
      names[crab] = name
    }
  }

  Labels { accused, names }
}

fn over_claws(arranged: Layout, crab: CrabId, width: F64) -> Label {
  above = Point { x: 0.0, y: 0.31 * arranged.spacing + width / 2.0 }
  Label { center: arranged.places[crab] - above, size: Point { x: width, y: width } }
}

// This is where markers.css puts a name before the accusation.
fn over_legs(arranged: Layout, crab: CrabId, size: Point) -> Label {
  below = Point { x: 0.0, y: 0.29 * arranged.spacing + 0.15 * size.y }
  Label { center: arranged.places[crab] + below, size }
}

// A label that moves will overlap another if it has to, since the player needs every name.
fn stay_or_move(edit room: Room, arranged: Layout, crab: CrabId, usual: Label) -> Label? {
  claim identical(room.in_sight, old room.in_sight)
  claim if result is some(label) { leaves_in_sight(label, room.in_sight) }

  if leaves_in_sight(usual, room.in_sight) { return usual }
  aside = [-0.25, 0.25, -0.5, 0.5].map(slide => Label {
    ..usual,
    center: usual.center + Point { x: slide * usual.size.x, y: 0.0 },
  })

  choices = aside + around(arranged, crab, usual.size, [Side.above, :below, :right, :left])
  room.take_first(choices)
    else choices.first_where(choice => leaves_in_sight(choice, room.in_sight))
}
