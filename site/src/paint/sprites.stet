// A crab has hundreds of hairs, which are too many to stroke in every frame. So its parts are each
// painted once, and then stamped. Their units make a crab about 100 wide.
import browser
import math { tau }
import random
import ../rules/dance { Rhythm }
import ../rules/layout { Point }
import ./brush { Color, Pen, between, rgb }
import ./colors

pub const upper_arm_length = 15.0

const forearm_length = 17.0
const pixels_per_unit = 2.5
const origin = Point { x: 0.0, y: 0.0 }

// A picture whose origin is `corner` away from its top left.
pub type Sprite { image: HTMLCanvasElement, corner: Point, size: Point }

pub fn Sprite.stamp(self, pen: Pen) {
  pen.draw_image(@image, -@corner.x, -@corner.y, @size.x, @size.y)
}

fn sprite(left: F64, right: F64, half_height: F64, paint: fn(Pen)) -> Sprite {
  image = document.create_element("canvas")
  size = Point { x: left + right, y: 2.0 * half_height }
  if brush.pen_for(image, size.x, size.y, pixels_per_unit) is some(pen) {
    pen.translate(left, half_height)
    paint(pen)
  }

  Sprite { image, corner: Point { x: left, y: half_height }, size }
}

// Shades all that's been painted so far, and leaves its outline as it is.
fn Sprite.shaded(take self, darkness: F64) -> Sprite {
  if @image.get_context("2d") is some(pen) {
    pen.reset_transform()
    pen.global_composite_operation = :source_atop
    pen.fill_style = colors.gloom.css(darkness)
    pen.fill_rect(0, 0, @image.width, @image.height)
  }

  self
}

// The parts that take a rhythm's color.
pub data Fur { halo: Sprite, upper_arm: Sprite, forearm: Sprite }

fn Fur.new(color: Color) -> Fur {
  Fur {
    halo: sprite(52.0, 52.0, 52.0, pen => brush.glow(pen, origin, 52.0, color, 0.6)),
    upper_arm: sprite(10.0, 26.0, 12.0, pen => paint_limb(pen, upper_arm_length, 7.5, color)),
    forearm: sprite(10.0, 36.0, 14.0, pen => {
      paint_limb(pen, forearm_length - 3.0, 10.5, color)
      paint_pincer(pen)
    }),
  }
}

// The claws are shaded less than the body, since in the dark they're all that there is to go by.
fn unlit_fur() -> Fur {
  fur = Fur(colors.unlit)
  Fur { ..fur, upper_arm: fur.upper_arm.shaded(0.5), forearm: fur.forearm.shaded(0.34) }
}

fn body() -> Sprite { sprite(36.0, 36.0, 28.0, pen => paint_body(pen)) }

pub data Sprites { body: Sprite, unlit_body: Sprite, unlit: Fur, by_rhythm: List<Fur> }

pub fn Sprites.new() -> Sprites {
  Sprites {
    body: body(),
    unlit_body: body().shaded(0.68),
    unlit: unlit_fur(),
    by_rhythm: Rhythm.all.map(rhythm => Fur(colors.of_rhythm(rhythm))),
  }
}

pub fn Sprites.canvases(self) -> List<HTMLCanvasElement> {
  furs = ([@unlit] + @by_rhythm).flat_map(fur => [fur.halo, fur.upper_arm, fur.forearm])
  ([@body, @unlit_body] + furs).map(part => part.image)
}

// A limb points to the right, and its hairs lean toward the claw.
fn paint_limb(pen: Pen, length: F64, hair_length: F64, color: Color) {
  var rng = random.new(1)
  pen.stroke_style = "#efe4d0"
  pen.line_width = 6
  brush.line(pen, origin, Point { x: length, y: 0.0 })
  pen.line_width = 0.7
  for hair in 0..170 {
    root = Point { x: length * rng.float(), y: between(edit rng, -2.0, 2.0) }
    angle = between(edit rng, 0.5, 1.9).copysign(root.y)
    reach = hair_length * between(edit rng, 0.45, 1.0)
    pen.stroke_style = if hair % 6 == 0 { "rgb(255 250 240 / 0.7)" } else { color.css(0.85) }
    brush.line(pen, root, root + Point { x: angle.cos(), y: angle.sin() } * reach)
  }
}

fn paint_pincer(pen: Pen) {
  pen.translate(forearm_length, 0)
  pen.begin_path()
  pen.move_to(-2, 0)
  pen.bezier_curve_to(-1, 7, 10, 7, 15, 1.5)
  pen.quadratic_curve_to(9, 2.6, 6, -0.3)
  pen.quadratic_curve_to(9, -2.8, 13, -2.8)
  pen.bezier_curve_to(8, -7, -1, -6, -2, 0)
  pen.fill_style = "#fbf1de"
  pen.fill()
  pen.stroke_style = "#a58f74"
  pen.line_width = 0.6
  pen.stroke()
}

fn paint_body(pen: Pen) {
  pen.fill_style = "rgb(0 0 0 / 0.3)"
  brush.oval(pen, Point { x: 0.0, y: 18.0 }, 31.0, 8.0)
  for side in [-1.0, 1.0] { paint_legs(pen, side) }
  paint_shell(pen)
  for side in [-1.0, 1.0] { paint_eye(pen, side) }
}

fn paint_legs(pen: Pen, side: F64) {
  pen.stroke_style = "#c4b49c"
  pen.line_width = 2.6
  for leg in [0.0, 1.0, 2.0] {
    hip = Point { x: side * 8.0, y: 3.0 + leg * 3.0 }
    knee = Point { x: side * (23.0 - leg * 4.0), y: 4.0 + leg * 5.5 }
    foot = Point { x: side * (29.0 - leg * 6.5), y: 15.0 + leg * 3.5 }
    brush.path(pen, [hip, knee, foot])
    pen.stroke()
  }
}

fn paint_shell(pen: Pen) {
  var rng = random.new(2)
  pen.stroke_style = "rgb(245 235 215 / 0.7)"
  pen.line_width = 0.6
  for _ in 0..190 {
    angle = tau * rng.float()
    edge = Point { x: 14.0 * angle.cos(), y: 13.0 * angle.sin() }
    brush.line(pen, edge, edge * between(edit rng, 1.08, 1.3))
  }

  shell = pen.create_radial_gradient(-3, -6, 1, 0, -1, 17)
  shell.add_color_stop(0, "#fffdf6")
  shell.add_color_stop(0.65, "#f0e2c8")
  shell.add_color_stop(1, "#bda584")
  pen.fill_style = shell
  brush.oval(pen, origin, 14.5, 13.5)
  pen.stroke_style = "#8d7458"
  pen.line_width = 0.8
  pen.begin_path()
  pen.arc(0, 0, 3, tau * 0.1, tau * 0.4)
  pen.stroke()
}

fn paint_eye(pen: Pen, side: F64) {
  brush.glow(pen, Point { x: side * 8.5, y: 2.0 }, 4.5, rgb(255, 140, 120), 0.6)
  pen.fill_style = "#2a2026"
  brush.dot(pen, Point { x: side * 5.2, y: -2.5 }, 1.7)
  pen.fill_style = "white"
  brush.dot(pen, Point { x: side * 5.2 - 0.5, y: -3.1 }, 0.55)
}
