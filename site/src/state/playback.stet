// Where the recording has got to.
import ../rules/dance { dance_ticks, ticks_per_second }
import ./game

const slow_speed = 0.3

// A hidden tab gets no frames, so a long gap between two counts as this many milliseconds.
const longest_frame = 250.0

// The time is in ticks, and has a fraction so that the claws move smoothly.
pub var time = 0.0
pub var is_playing = false
pub var is_slow = false

pub live tick = dance.wrap(dance.tick_at(@time))

pub fn prefers_stillness() -> Bool { Window.matches_media("(prefers-reduced-motion: reduce)") }

live is_at_end = game.film is :up_to(last) and @time >= F64(last)

task begin { start_over() }

task play {
  run while @is_playing

  var last_frame = await Window.next_frame()
  loop {
    now = await Window.next_frame()
    seconds = min(now - last_frame, longest_frame) / 1000.0
    last_frame = now
    speed = if @is_slow { slow_speed } else { 1.0 }
    reached = @time + seconds * speed * F64(ticks_per_second)
    @time = match game.film {
      :whole => reached.floor_mod(F64(dance_ticks))
      :up_to(last) => min(reached, F64(last))
    }

    if @is_at_end { @is_playing = false }
  }
}

pub fn toggle_playing() {
  if not @is_playing and @is_at_end { @time = 0.0 }
  @is_playing = not @is_playing
}

pub fn play_from(start: Int) {
  go_to(start)
  @is_playing = true
}

pub fn toggle_slow() { @is_slow = not @is_slow }

// Pauses at a whole tick.
pub fn go_to(target: Int) {
  @is_playing = false
  @time = F64(game.film.nearest(target))
}

pub fn step(ticks: Int) { go_to(@tick + ticks) }

pub fn start_over() {
  @time = 0.0
  @is_playing = game.film is :whole and not prefers_stillness()
}
