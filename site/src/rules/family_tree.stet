// The colony laid out by who copies whom, with the leader on top and a row for each link below it.
import ./colony { Colony, CrabId, leader }
import ./layout { Layout, Point }

// These leave room for the rows' labels, and for the controls above the tree.
pub const left = 110.0
const right = layout.width - 55.0
const top = 130.0
const bottom = layout.height - 62.0
const largest_crab = 105.0

pub fn of(crabs: Colony) -> Layout {
  var columns = List.filled(crabs.size(), 0.0)
  column_count = place_branch(crabs, leader, 0.0, edit columns)
  rows = List.filled_by(crabs.size(), id => crabs.depth(id))
  across = (right - left) / column_count
  down = (bottom - top) / F64(max(rows.max() else 0, 1))
  Layout {
    places: List.filled_by(crabs.size(), id => Point {
      x: left + columns[id] * across,
      y: top + F64(rows[id]) * down,
    }),
    spacing: min(min(across * 1.15, down), largest_crab),
  }
}

// A crab that nobody copies takes the next column, and any other is centered over its branch.
// Returns the first column that's still free.
fn place_branch(crabs: Colony, crab: CrabId, first: F64, edit columns: List<F64>) -> F64 {
  claim terminates
  decreases crabs.size() - crab

  var next = first
  for follower in crabs.followers_of(crab) {
    next = place_branch(crabs, follower, next, edit columns)
  }

  next = max(next, first + 1.0)
  columns[crab] = (first + next) / 2.0
  next
}
