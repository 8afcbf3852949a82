// A place on the seafloor's honeycomb. Each row is half a step along from the one above it, so
// columns count half steps, and the spots in a row are two columns apart.
pub data Spot { row: u8, column: u8 }
pub Spot is Ordered

// Whether the other spot is one of the six around this one.
pub fn Spot.touches(self, other: Spot) -> Bool {
  claim if result { self != other }
  spec step = (Int(other.row) - Int(@row), Int(other.column) - Int(@column))
  claim result == (step is (-1, -1) | (-1, 1) | (0, -2) | (0, 2) | (1, -1) | (1, 1))

  down = (Int(@row) - Int(other.row)).abs()
  across = (Int(@column) - Int(other.column)).abs()
  (down == 0 and across == 2) or (down == 1 and across == 1)
}

test "a spot touches the six around it, and no others" {
  var found = List<(u8, u8)>()
  for row in u8(0)..10 {
    for column in u8(0)..10 {
      if Spot { row: 4, column: 4 }.touches(Spot { row, column }) { found.push((row, column)) }
    }
  }

  expect found == [(3, 3), (3, 5), (4, 2), (4, 6), (5, 3), (5, 5)]
}
