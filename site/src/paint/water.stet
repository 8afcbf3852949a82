// What drifts in the water. Each speck makes a whole number of trips in one dance, so nothing jumps
// when the dance starts over.
import browser
import math { pi, tau }
import ../rules/dance { dance_ticks }
import ../rules/layout { Point, height, width }
import ./brush { Pen, rgb }
import ./seabed { ember, vent_mouth }

const smoke = rgb(128, 112, 112)

pub fn paint(pen: Pen, time: F64) {
  share = time / F64(dance_ticks)
  for puff in 0..26 {
    paint_puff(pen, puff, (F64(puff) / 26.0 + share * 10.0).floor_mod(1.0))
  }

  for flake in 0..70 { paint_snow(pen, flake, share) }
}

fn paint_puff(pen: Pen, puff: Int, age: F64) {
  drift = (scatter(puff) - 0.5) * 110.0 * age + 90.0 * age * age
  center = vent_mouth + Point { x: drift, y: -6.0 - 150.0 * age }
  brush.glow(pen, center, 11.0 + 62.0 * age, smoke, 0.42 * (pi * age.sqrt()).sin())
  if age < 0.3 {
    brush.glow(pen, center, 12.0 + 50.0 * age, ember, 0.4 * (pi * age / 0.3).sin())
  }
}

fn paint_snow(pen: Pen, flake: Int, share: F64) {
  trips = F64(1 + flake % 2)
  fallen = (scatter(flake + 100) + share * trips).floor_mod(1.0)
  x = width * scatter(flake) + 14.0 * (tau * (share * 4.0 + scatter(flake + 200))).sin()
  pen.fill_style = "rgb(200 225 245 / {0.15 * trips})"
  brush.dot(pen, Point { x, y: height * fallen }, 0.5 + 0.5 * trips)
}

// A number from 0 to 1 that looks random, but is the same in every frame.
fn scatter(index: Int) -> F64 { ((F64(index) * 12.9898).sin() * 43758.5453).floor_mod(1.0) }
