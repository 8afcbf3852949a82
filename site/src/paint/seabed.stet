// The scenery that never moves, which is painted once for each colony.
import browser
import random { Rng }
import ../rules/layout { Point, height, width }
import ./brush { Pen, between, rgb }

pub const vent_mouth = Point { x: width / 2.0, y: 128.0 }
pub const ember = rgb(255, 140, 60)

const horizon = 125.0

pub fn paint(pen: Pen, vent: Point, source: Int) {
  var rng = random.stream(source, 2)
  paint_water(pen)
  paint_ridge(pen, horizon - 28.0, "#071622", edit rng)
  paint_ridge(pen, horizon, "#09141d", edit rng)
  paint_lava(pen, edit rng)
  brush.glow(pen, vent, 520.0, ember, 0.17)
  brush.glow(pen, vent_mouth, 210.0, ember, 0.3)
  paint_chimney(pen, vent + Point { x: -52.0, y: -62.0 }, 115.0, 30.0, edit rng)
  paint_chimney(pen, vent + Point { x: 54.0, y: -70.0 }, 78.0, 26.0, edit rng)
  paint_chimney(pen, vent, vent.y - vent_mouth.y, 50.0, edit rng)
  for _ in 0..26 { paint_tube_worm(pen, vent, edit rng) }
  paint_vignette(pen)
}

fn paint_water(pen: Pen) {
  water = pen.create_linear_gradient(0, 0, 0, horizon)
  water.add_color_stop(0, "#04101d")
  water.add_color_stop(1, "#10344a")
  pen.fill_style = water
  pen.fill_rect(0, 0, width, height)
}

// A line of low hills, with a dead chimney here and there.
fn paint_ridge(pen: Pen, level: F64, color: Str, edit rng: Rng) {
  start = between(edit rng, 0.0, 9.0)
  var outline: List<Point> = [Point { x: width, y: height }, Point { x: 0.0, y: height }]
  var spire = 0.0
  for step in 0..=200 {
    x = width * F64(step) / 200.0
    spire = if rng.chance(0.025) { between(edit rng, 20.0, 55.0) } else { spire * 0.6 }
    outline.push(Point {
      x,
      y: level + 11.0 * (start + x / 110.0).sin() - 3.0 * rng.float() - spire,
    })
  }

  pen.fill_style = color
  brush.path(pen, outline)
  pen.fill()
}

// Pillows of cooled lava, from the far ones to the near.
fn paint_lava(pen: Pen, edit rng: Rng) {
  pillows = 1100
  for index in 0..pillows {
    nearness = (F64(index) / F64(pillows)).pow(1.7)
    center = Point { x: width * rng.float(), y: horizon + 14.0 + nearness * (height - horizon) }
    radius = between(edit rng, 0.5, 1.0) * (14.0 + 46.0 * nearness)
    top = center.y - radius * 0.55
    shade = pen.create_linear_gradient(0, top, 0, top + radius * 1.1)
    shade.add_color_stop(0, "hsl(208 30% {between(edit rng, 9.0, 13.0) + 2.0 * nearness}%)")
    shade.add_color_stop(1, "#070e16")
    pen.fill_style = shade
    brush.oval(pen, center, radius, radius * 0.55)
  }
}

// A tapering pile of mineral lumps, which are warmer toward the mouth.
fn paint_chimney(pen: Pen, foot: Point, tall: F64, girth: F64, edit rng: Rng) {
  lumps = (tall * 4.0).to_int_clamped()
  for index in 0..lumps {
    up = F64(index) / F64(lumps)
    side = between(edit rng, -1.0, 1.0)
    reach = girth * (0.22 + 0.78 * (1.0 - up).pow(1.6) + 0.05 * (up * 19.0).sin())
    light = 7.0 + 12.0 * up * up + 9.0 * (1.0 - (side + 0.35).abs()) + 5.0 * rng.float()
    size = between(edit rng, 4.0, 10.0 - 4.0 * up)
    pen.fill_style = "hsl({12.0 + 16.0 * rng.float()} {22.0 + 36.0 * up}% {light}%)"
    brush.oval(pen, foot + Point { x: side * reach, y: -up * tall }, size, size * 0.8)
  }

  mouth = foot - Point { x: 0.0, y: tall + 2.0 }
  brush.glow(pen, mouth, girth * 1.3, ember, 0.75)
  pen.fill_style = "#ffd9a0"
  brush.oval(pen, mouth, girth * 0.2, girth * 0.06)
}

fn paint_tube_worm(pen: Pen, vent: Point, edit rng: Rng) {
  side = between(edit rng, -1.0, 1.0)
  root = vent + Point { x: side * 50.0, y: 10.0 - 10.0 * side * side }
  tip = root + Point { x: side * 13.0, y: -between(edit rng, 14.0, 42.0) }
  pen.line_width = 2.6
  pen.stroke_style = "hsl(35 22% {between(edit rng, 34.0, 56.0)}%)"
  brush.line(pen, root, tip)
  pen.line_width = 4
  pen.stroke_style = "#b5372f"
  brush.line(pen, tip, root.toward(tip, 1.16))
}

fn paint_vignette(pen: Pen) {
  (x, y) = (width / 2.0, height * 0.45)
  dark = pen.create_radial_gradient(x, y, 300, x, y, 720)
  dark.add_color_stop(0, "rgb(2 7 14 / 0)")
  dark.add_color_stop(1, "rgb(2 7 14 / 0.75)")
  pen.fill_style = dark
  pen.fill_rect(0, 0, width, height)
}
