// How much of a dance may be seen. The painters are given clips and never dances, so they can't
// show a tick that isn't on film.
import ./dance { Dance, Pose, dance_ticks, tick_at, wrap }

pub type Tick = Int where 0 <= it < dance_ticks

// The whole dance goes round and round. A part of it starts at tick 0, and has nothing before that.
pub type Film = whole | up_to(last: Tick)

pub fn Film.last_tick(self) -> Tick {
  if self is :up_to(last) { last } else { dance_ticks - 1 }
}

pub fn Film.has(self, tick: Int) -> Bool { self is :whole or 0 <= tick <= @last_tick() }

// Where a step or a scrub to this tick ends up.
pub fn Film.nearest(self, tick: Int) -> Tick {
  claim @has(result)
  claim if 0 <= tick <= @last_tick() { result == tick }

  if self is :up_to(last) { tick.clamp(0, last) } else { wrap(tick) }
}

// One crab's dance, as far as it's on film.
pub type Clip { poses: read Dance, film: Film }

fn Film.clip(self, poses: Dance) -> Clip { Clip { poses, film: self } }

pub fn Film.clips(self, dances: [Dance]) -> List<Clip> { dances.map(poses => @clip(poses)) }

pub fn Clip.pose(self, tick: Int) -> Pose? {
  claim match @film {
    :whole => result == @poses[tick.floor_mod(600)]
    :up_to(last) => if 0 <= tick <= last { result == @poses[tick] } else { result is none }
  }

  if @film.has(tick) { @poses[wrap(tick)] } else { none }
}

pub fn Clip.is_hiccup(self, tick: Int) -> Bool { @pose(tick) is some(pose) and pose.is_hiccup }

// Whether a new rhythm is seen to start at this tick.
pub fn Clip.is_change(self, tick: Int) -> Bool {
  @film.has(tick) and @film.has(tick - 1) and dance.is_change(@poses, tick)
}

// How high the left and right claws are, from 0 to 1, at a time that may fall between two ticks.
// At the film's end they have nowhere to glide to.
pub fn Clip.claws_at(self, time: F64) -> (F64, F64)? {
  from = try @pose(tick_at(time))
  to = @pose(tick_at(time) + 1) else from
  share = time - time.floor()
  (blend(from.left, to.left, share), blend(from.right, to.right, share))
}

fn blend(from: Int, to: Int, share: F64) -> F64 { (F64(from) + F64(to - from) * share) / 100.0 }

// If two dances are alike on film, nothing that a clip tells can set them apart.
pub proof fn shows_nothing_else(one: Dance, other: Dance, last: Tick, tick: Int, time: F64) {
  require every filmed in 0..=last { one[filmed] == other[filmed] }

  spec film = Film.up_to(last)
  claim film.clip(one).pose(tick) == film.clip(other).pose(tick)
  claim film.clip(one).is_hiccup(tick) == film.clip(other).is_hiccup(tick)
  claim film.clip(one).is_change(tick) == film.clip(other).is_change(tick)
  claim identical(film.clip(one).claws_at(time), film.clip(other).claws_at(time))
}
