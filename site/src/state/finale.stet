// The reveal's animations. Each is a share that runs from 0 to 1.
import ../rules/colony { CrabId }
import ../rules/family_tree
import ../rules/layout
import ./game
import ./playback

// How much of the tree has been drawn.
pub var growth = 0.0

// Lining up plays each crab ahead by its lag, so that the whole colony dances as one.
pub var is_lined_up = false
var alignment = 0.0

// The crabs can walk from their spots to their places in a family tree.
pub var is_family_tree = false
pub var walked = 0.0

live seafloor = layout.on_seafloor(game.shown)
pub live family = family_tree.of(game.shown.colony)
pub live arranged = @seafloor.toward(@family, @walked)
pub live settled = if @is_family_tree { @family } else { @seafloor }

pub fn set_family_tree(is_on: Bool) { @is_family_tree = is_on }
pub fn set_lined_up(is_on: Bool) { @is_lined_up = is_on }

pub fn head_start(crab: CrabId) -> F64 { @alignment * F64(game.shown.colony.lag(crab)) }

// A new round drops the reveal at once, since gliding back would show the new colony's answers.
task clear {
  run while not game.is_revealed

  @growth = 0.0
  @is_lined_up = false
  @alignment = 0.0
  @is_family_tree = false
  @walked = 0.0
}

task line_up {
  run while game.is_revealed
  restart on @is_lined_up

  await glide(@alignment, if @is_lined_up { 1.0 } else { 0.0 }, 1200.0, share => @alignment = share)
}

task walk {
  run while game.is_revealed
  restart on @is_family_tree

  await glide(@walked, if @is_family_tree { 1.0 } else { 0.0 }, 1400.0, share => @walked = share)
}

task grow_tree {
  run while game.is_revealed

  await glide(0.0, 1.0, 2500.0, share => @growth = share)
}

// Eases from one number to another, and calls `set` in each frame.
fn glide(from: F64, to: F64, milliseconds: F64, set: fn(F64)) {
  if from != to and not playback.prefers_stillness() {
    start = await Window.next_frame()
    loop {
      share = (await Window.next_frame() - start) / milliseconds
      if share >= 1.0 { break }
      set(from + (to - from) * share * share * (3.0 - 2.0 * share))
    }
  }

  set(to)
}
