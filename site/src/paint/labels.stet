// Where the names and flags go, so that they leave the guesses and the tree in sight. All sizes are
// in the layout's units.
import ../rules/colony { CrabId, leader }
import ../rules/family_tree
import ../rules/layout { Circle, Layout, Point }
import ./arrows { Arrow }

// These are shares of the spacing. The first allows for a shell's bobbing.
const shell_radius = 0.16
const past_shell = 0.17
const past_legs = 0.32

// A flag has to show, so in a crowd it shrinks through these shares of its size.
const least_share = 0.3
const flag_shares: List<F64> = [1.0, 0.85, 0.7, 0.6, 0.5, 0.4, least_share]

pub data Request {
  arranged: Layout,
  is_family_tree: Bool,
  arrows: List<Arrow>,
  accused: CrabId,
  flag_size: F64,
  // The size of each name that's wanted. The earlier ones get the first choice of places.
  names: Map<CrabId, Point>,
}

pub data Label { center: Point, size: Point }
pub data Labels { crown: Label?, accused: Label, names: Map<CrabId, Label> }

// A name that has no clear place by its crab is left out.
pub fn place(wanted: Request) -> Labels {
  claim every _, name in result.names { leaves_in_sight(name, to_keep_in_sight(wanted)) }

  var room = Room {
    in_sight: to_keep_in_sight(wanted),
    left_edge: if wanted.is_family_tree { family_tree.left } else { 0.0 },
  }

  crown = place_flag(edit room, wanted, leader)
  accused = place_flag(edit room, wanted, wanted.accused)
  sides = if wanted.is_family_tree {
    [Side.right, :left, :above, :below]
  } else {
    [Side.below, :above, :right, :left]
  }

  var names = Map<CrabId, Label>()
  for crab, size in wanted.names {
    if room.take_first(around(wanted.arranged, crab, size, sides)) is some(name) {
      names[crab] = name
    }
  }

  Labels { crown, accused, names }
}

// During the questions, a label stays in its usual place, unless a guess's head is there.
pub fn place_among_guesses(wanted: Request) -> Labels {
  spec heads = arrows.to_keep_in_sight(wanted.arrows, wanted.arranged)
  claim every _, name in result.names { leaves_in_sight(name, heads) }

  arranged = wanted.arranged
  flag = over_claws(arranged, wanted.accused, wanted.flag_size)
  usual = wanted.names.map((crab, size) => over_legs(arranged, crab, size))
  in_sight = arrows.to_keep_in_sight(wanted.arrows, arranged)
  staying = (usual + [flag]).filter(label => leaves_in_sight(label, in_sight))
  var room = Room { in_sight, left_edge: 0.0, taken: staying }
  accused = room.stay_or_move(arranged, wanted.accused, flag) else flag
  var names = Map<CrabId, Label>()
  for crab, size in wanted.names {
    if room.stay_or_move(arranged, crab, over_legs(arranged, crab, size)) is some(name) {
      names[crab] = name
    }
  }

  Labels { crown: none, accused, names }
}

fn over_claws(arranged: Layout, crab: CrabId, width: F64) -> Label {
  above = Point { x: 0.0, y: 0.31 * arranged.spacing + width / 2.0 }
  Label { center: arranged.places[crab] - above, size: Point { x: width, y: width } }
}

// This is where markers.css puts a name before the accusation.
fn over_legs(arranged: Layout, crab: CrabId, size: Point) -> Label {
  below = Point { x: 0.0, y: 0.29 * arranged.spacing + 0.15 * size.y }
  Label { center: arranged.places[crab] + below, size }
}

// Even with no clear place, a flag is shown, at its smallest. No colony is known to need that.
fn place_flag(edit room: Room, wanted: Request, crab: CrabId) -> Label {
  (arranged, size) = (wanted.arranged, Point { x: wanted.flag_size, y: wanted.flag_size })
  sides = [Side.above, :left, :right, :below]
  room.take_first(flag_shares.flat_map(share => around(arranged, crab, size * share, sides)))
    else beside(arranged, crab, size * least_share, :above, past_shell, 0.0)
}

fn to_keep_in_sight(wanted: Request) -> List<Circle> {
  arranged = wanted.arranged
  shells = List.filled_by(arranged.places.size, crab => Circle {
    center: arranged.shell(crab),
    radius: shell_radius * arranged.spacing,
  })

  shells + arrows.to_keep_in_sight(wanted.arrows, arranged)
}

data Room { in_sight: List<Circle>, left_edge: F64, taken: List<Label> = [] }

fn Room.take_first(edit self, choices: [Label]) -> Label? {
  claim identical(@in_sight, old @in_sight)
  claim if result is some(label) { leaves_in_sight(label, @in_sight) }

  label = try choices.first_where(choice => @is_clear(choice))
  @taken.push(label)
  label
}

// A label that moves will overlap another if it has to, since the player needs every name.
fn Room.stay_or_move(edit self, arranged: Layout, crab: CrabId, usual: Label) -> Label? {
  claim identical(@in_sight, old @in_sight)
  claim if result is some(label) { leaves_in_sight(label, @in_sight) }

  if leaves_in_sight(usual, @in_sight) { return usual }
  aside = [-0.25, 0.25, -0.5, 0.5].map(slide => Label {
    ..usual,
    center: usual.center + Point { x: slide * usual.size.x, y: 0.0 },
  })

  choices = aside + around(arranged, crab, usual.size, [Side.above, :below, :right, :left])
  @take_first(choices) else choices.first_where(choice => leaves_in_sight(choice, @in_sight))
}

fn Room.is_clear(self, label: Label) -> Bool {
  (from, to) = (label.center - label.size / 2.0, label.center + label.size / 2.0)
  from.x >= @left_edge
    and from.y >= 0.0
    and to.x <= layout.width
    and to.y <= layout.height
    and leaves_in_sight(label, @in_sight)
    and not @taken.any(other => label.overlaps(other))
}

fn leaves_in_sight(label: Label, circles: [Circle]) -> Bool {
  circles.all(circle => label.distance_to(circle.center) >= circle.radius)
}

// This is from the label's edge, and is 0 for a point that's under it.
fn Label.distance_to(self, point: Point) -> F64 {
  across = max((point.x - @center.x).abs() - @size.x / 2.0, 0.0)
  down = max((point.y - @center.y).abs() - @size.y / 2.0, 0.0)
  across.hypot(down)
}

fn Label.overlaps(self, other: Label) -> Bool {
  (other.center.x - @center.x).abs() < (@size.x + other.size.x) / 2.0
    and (other.center.y - @center.y).abs() < (@size.y + other.size.y) / 2.0
}

table Side | x: F64 | y: F64 {
  above    | 0.0    | -1.0
  below    | 0.0    | 1.0
  left     | -1.0   | 0.0
  right    | 1.0    | 0.0
}

// The places by a crab, best first. A label goes squarely on one side, or else slides along it. One
// that was nearer to another crab would be taken for that crab's.
fn around(arranged: Layout, crab: CrabId, size: Point, sides: [Side]) -> List<Label> {
  var found = List<Label>()
  for slide in [0.0, -0.25, 0.25, -0.5, 0.5, -0.75, 0.75] {
    for side in sides {
      gaps = if side is :left | :right { [past_legs, past_shell] } else { [past_shell, past_legs] }
      for gap in gaps { found.push(beside(arranged, crab, size, side, gap, slide)) }
    }
  }

  shells = List.filled_by(arranged.places.size, other => arranged.shell(other))
  found.filter(label => shells.min_by(shell => label.distance_to(shell)) == shells[crab])
}

fn beside(arranged: Layout, crab: CrabId, size: Point, side: Side, gap: F64, slide: F64) -> Label {
  offset = Point {
    x: (side.x + slide * side.y.abs()) * (gap * arranged.spacing + size.x / 2.0),
    y: (side.y + slide * side.x.abs()) * (gap * arranged.spacing + size.y / 2.0),
  }

  Label { center: arranged.shell(crab) + offset, size }
}
