// The left claw is up at each odd tick. The rhythm changes at ticks 5 and 11, and back at 0.
const poses: Dance = List.filled_by(600, tick => Pose {
  left: tick % 2 * 100,
  right: 50,
  rhythm: if tick < 5 { :sway } else if tick < 11 { :pump } else { :drum },
})

test "claws glide from one tick to the next" {
  clip = Film.whole.clip(poses)
  expect clip.claws_at(2.25) == (0.25, 0.5) and clip.claws_at(599.25) == (0.75, 0.5)
}

test "claws don't glide toward a tick that isn't on film" {
  clip = Film.up_to(10).clip(poses)
  expect clip.claws_at(9.25) == (0.75, 0.5) and clip.claws_at(10.25) == (0.0, 0.5)
  expect clip.claws_at(-0.25) is none and clip.claws_at(11.0) is none
}

test "a change at tick 0 isn't on film, since it would tell of the tick before" {
  ticks = List.filled_by(20, tick => tick - 2)
  expect ticks.filter(tick => Film.whole.clip(poses).is_change(tick)) == [0, 5, 11]
  expect ticks.filter(tick => Film.up_to(10).clip(poses).is_change(tick)) == [5]
}
