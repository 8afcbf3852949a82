// Small strokes that the other painters share.
import browser
import math { tau }
import random { Rng }
import ../rules/layout { Point }

pub type Pen = CanvasRenderingContext2D

// Sizes a canvas to `scale` pixels for each unit, and returns a pen that draws in those units.
pub fn pen_for(canvas: HTMLCanvasElement, width: F64, height: F64, scale: F64) -> Pen? {
  canvas.width = width * scale
  canvas.height = height * scale
  pen = try canvas.get_context("2d")
  pen.scale(scale, scale)
  pen.line_cap = :round
  pen.line_join = :round
  pen
}

pub data Color { red: u8, green: u8, blue: u8 }

pub fn rgb(red: u8, green: u8, blue: u8) -> Color { Color { red, green, blue } }
pub fn Color.css(self, opacity: F64 = 1.0) -> Text { "rgb({@red} {@green} {@blue} / {opacity})" }

pub fn between(edit rng: Rng, low: F64, high: F64) -> F64 { low + (high - low) * rng.float() }

pub fn line(pen: Pen, from: Point, to: Point) {
  pen.begin_path()
  pen.move_to(from.x, from.y)
  pen.line_to(to.x, to.y)
  pen.stroke()
}

// Starts a path through the points, for the caller to fill or stroke.
pub fn path(pen: Pen, points: [Point]) {
  pen.begin_path()
  for point in points { pen.line_to(point.x, point.y) }
}

pub fn oval(pen: Pen, center: Point, across: F64, down: F64) {
  pen.begin_path()
  pen.ellipse(center.x, center.y, across, down, 0, 0, tau)
  pen.fill()
}

pub fn dot(pen: Pen, center: Point, radius: F64) { oval(pen, center, radius, radius) }

// A pool of light that fades to nothing at its edge.
pub fn glow(pen: Pen, center: Point, radius: F64, color: Color, strength: F64) {
  light = pen.create_radial_gradient(center.x, center.y, 0, center.x, center.y, radius)
  light.add_color_stop(0, color.css(strength))
  light.add_color_stop(0.45, color.css(strength * 0.4))
  light.add_color_stop(1, color.css(0.0))
  pen.fill_style = light
  dot(pen, center, radius)
}
