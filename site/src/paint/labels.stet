// Finding room for a name or a flag by its crab, which guess_labels and reveal_labels share. All
// sizes are in the layout's units.
import ../rules/colony { CrabId }
import ../rules/layout { Circle, Layout, Point }
import ./arrows { Arrow }

// These are shares of the spacing.
pub const past_shell = 0.17
const past_legs = 0.32

pub data Request {
  arranged: Layout,
  arrows: List<Arrow>,
  accused: CrabId,
  flag_size: F64,
  // The size of each name that's wanted. The earlier ones get the first choice of places.
  names: Map<CrabId, Point>,
}

pub data Label { center: Point, size: Point }
pub data Labels { accused: Label, names: Map<CrabId, Label> }

pub data Room { in_sight: List<Circle>, left_edge: F64 = 0.0, taken: List<Label> = [] }

pub fn Room.take_first(edit self, choices: [Label]) -> Label? {
  claim identical(@in_sight, old @in_sight)
  claim if result is some(label) { leaves_in_sight(label, @in_sight) }

  label = try choices.first_where(choice => @is_clear(choice))
  @taken.push(label)
  label
}

fn Room.is_clear(self, label: Label) -> Bool {
  (from, to) = (label.center - label.size / 2.0, label.center + label.size / 2.0)
  from.x >= @left_edge
    and from.y >= 0.0
    and to.x <= layout.width
    and to.y <= layout.height
    and leaves_in_sight(label, @in_sight)
    and not @taken.any(other => label.overlaps(other))
}

pub fn leaves_in_sight(label: Label, circles: [Circle]) -> Bool {
  circles.all(circle => label.distance_to(circle.center) >= circle.radius)
}

// This is from the label's edge, and is 0 for a point that's under it.
fn Label.distance_to(self, point: Point) -> F64 {
  across = max((point.x - @center.x).abs() - @size.x / 2.0, 0.0)
  down = max((point.y - @center.y).abs() - @size.y / 2.0, 0.0)
  across.hypot(down)
}

fn Label.overlaps(self, other: Label) -> Bool {
  (other.center.x - @center.x).abs() < (@size.x + other.size.x) / 2.0
    and (other.center.y - @center.y).abs() < (@size.y + other.size.y) / 2.0
}

pub table Side | x: F64 | y: F64 {
  above        | 0.0    | -1.0
  below        | 0.0    | 1.0
  left         | -1.0   | 0.0
  right        | 1.0    | 0.0
}

// The places by a crab, best first. A label goes squarely on one side, or else slides along it. One
// that was nearer to another crab would be taken for that crab's.
pub fn around(arranged: Layout, crab: CrabId, size: Point, sides: [Side]) -> List<Label> {
  var found = List<Label>()
  for slide in [0.0, -0.25, 0.25, -0.5, 0.5, -0.75, 0.75] {
    for side in sides {
      gaps = if side is :left | :right { [past_legs, past_shell] } else { [past_shell, past_legs] }
      for gap in gaps { found.push(beside(arranged, crab, size, side, gap, slide)) }
    }
  }

  shells = List.filled_by(arranged.places.size, other => arranged.shell(other))
  found.filter(label => shells.min_by(shell => label.distance_to(shell)) == shells[crab])
}

pub fn beside(
  arranged: Layout,
  crab: CrabId,
  size: Point,
  side: Side,
  gap: F64,
  slide: F64,
) -> Label {
  offset = Point {
    x: (side.x + slide * side.y.abs()) * (gap * arranged.spacing + size.x / 2.0),
    y: (side.y + slide * side.x.abs()) * (gap * arranged.spacing + size.y / 2.0),
  }

  Label { center: arranged.shell(crab) + offset, size }
}
