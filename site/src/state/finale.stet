// The reveal's animations. Each is a share that runs from 0 to 1.
import ./game
import ./playback

// How much of the tree has been drawn.
pub var growth = 0.0

task grow_tree {
  restart on game.is_revealed

  @growth = 0.0
  if game.is_revealed { await glide(0.0, 1.0, 2500.0, share => @growth = share) }
}

// Eases from one number to another, and calls `set` in each frame.
fn glide(from: F64, to: F64, milliseconds: F64, set: fn(F64)) {
  if from != to and not playback.prefers_stillness() {
    start = await Window.next_frame()
    loop {
      share = (await Window.next_frame() - start) / milliseconds
      if share >= 1.0 { break }
      set(from + (to - from) * share * share * (3.0 - 2.0 * share))
    }
  }

  set(to)
}
