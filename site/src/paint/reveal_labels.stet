// Where the names and flags go in the reveal, so that they leave the crabs and the tree in sight.
import ../rules/colony { CrabId, leader }
import ../rules/family_tree
import ../rules/layout { Circle, Point }
import ./arrows
import ./labels { Label, Labels, Request, Room, Side, around, beside, leaves_in_sight, past_shell }

// This is a share of the spacing, and allows for a shell's bobbing.
const shell_radius = 0.16

// A flag has to show, so in a crowd it shrinks through these shares of its size.
const least_share = 0.3
const flag_shares: List<F64> = [1.0, 0.85, 0.7, 0.6, 0.5, 0.4, least_share]

// The reveal has one more flag, which is the leader's.
pub data Crowned { crown: Label, labels: Labels }

// A name that has no clear place by its crab is left out.
pub fn place(wanted: Request, is_family_tree: Bool) -> Crowned {
  claim every _, name in result.labels.names { leaves_in_sight(name, shells_and_arrows(wanted)) }

  var room = Room {
    in_sight: shells_and_arrows(wanted),
    left_edge: if is_family_tree { family_tree.left } else { 0.0 },
  }

  crown = place_flag(edit room, wanted, leader)
  accused = place_flag(edit room, wanted, wanted.accused)
  sides = if is_family_tree {
    [Side.right, :left, :above, :below]
  } else {
    [Side.below, :above, :right, :left]
  }

  var names = Map<CrabId, Label>()
  for crab, size in wanted.names {
    if room.take_first(around(wanted.arranged, crab, size, sides)) is some(name) {
      names[crab] = name
    }
  }

  Crowned { crown, labels: Labels { accused, names } }
}

// Even with no clear place, a flag is shown, at its smallest. No colony is known to need that.
fn place_flag(edit room: Room, wanted: Request, crab: CrabId) -> Label {
  (arranged, size) = (wanted.arranged, Point { x: wanted.flag_size, y: wanted.flag_size })
  sides = [Side.above, :left, :right, :below]
  room.take_first(flag_shares.flat_map(share => around(arranged, crab, size * share, sides)))
    else beside(arranged, crab, size * least_share, :above, past_shell, 0.0)
}

fn shells_and_arrows(wanted: Request) -> List<Circle> {
  arranged = wanted.arranged
  shells = List.filled_by(arranged.places.size, crab => Circle {
    center: arranged.shell(crab),
    radius: shell_radius * arranged.spacing,
  })

  shells + arrows.to_keep_in_sight(wanted.arrows, arranged)
}
