// Where things are in the picture, which has the same units at any size of screen.
import random
import ./colony { CrabId }
import ./puzzle { Puzzle }

pub const width = 1000.0
pub const height = 750.0

// How far a crab may stray from its spot, as a share of the spacing. It's small enough that
// neighbors always look nearer to each other than crabs that aren't.
const stray = 0.065

pub data Point { x: F64, y: F64 }
pub Point is vector

pub fn Point.distance_to(self, other: Point) -> F64 { (other.x - @x).hypot(other.y - @y) }
pub fn Point.toward(self, other: Point, share: F64) -> Point { self + (other - self) * share }

pub data Circle { center: Point, radius: F64 }

// Each crab's place, and how much room it has.
pub data Layout { places: List<Point>, spacing: F64 }

// The middle of a crab's shell, which sits a little below its place.
pub fn Layout.shell(self, crab: CrabId) -> Point {
  @places[crab] + Point { x: 0.0, y: @spacing * 0.09 }
}

pub fn Layout.toward(self, other: Layout, share: F64) -> Layout {
  Layout {
    places: List.filled_by(@places.size, id => @places[id].toward(other.places[id], share)),
    spacing: @spacing + (other.spacing - @spacing) * share,
  }
}

pub fn on_seafloor(shown: Puzzle) -> Layout {
  var rng = random.stream(shown.source(), 1)
  grid = Grid.fitting(shown)
  places = shown.colony.crabs.map(crab => {
    offset = Point { x: rng.float() - 0.5, y: rng.float() - 0.5 } * (2.0 * stray * grid.spacing)
    grid.point(F64(crab.spot.row), F64(crab.spot.column)) + offset
  })

  Layout { places, spacing: grid.spacing }
}

// The foot of the vent's chimney.
pub fn vent(shown: Puzzle) -> Point {
  grid = Grid.fitting(shown)
  grid.point(F64(shown.dive.ground().vent_row) + 0.3, grid.last_column / 2.0)
}

data Grid { spacing: F64, last_row: F64, last_column: F64 }

fn Grid.fitting(shown: Puzzle) -> Grid {
  ground = shown.dive.ground()
  Grid {
    spacing: width / (F64(ground.columns) / 2.0 + 0.9),
    last_row: F64(ground.rows - 1),
    last_column: F64(ground.columns - 1),
  }
}

fn Grid.point(self, row: F64, column: F64) -> Point {
  Point {
    x: width / 2.0 + (column - @last_column / 2.0) * @spacing / 2.0,
    y: height - (0.62 + (@last_row - row) * 0.83) * @spacing,
  }
}
