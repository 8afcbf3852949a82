// A lantern, which hangs over its crab, above the claws and the bubbles.
import browser
import math { pi }
import ../rules/layout { Point }
import ./brush { Pen, rgb }

const light = rgb(255, 226, 150)
const brass = "#d9963a"

// `place` and `size` are the crab's. In these units, a crab is about 100 wide.
pub fn paint(pen: Pen, place: Point, size: F64) {
  pen.save()
  pen.translate(place.x, place.y)
  pen.scale(size / 100.0, size / 100.0)
  pen.translate(0, -58)
  paint_beam(pen)
  brush.glow(pen, Point { x: 0.0, y: 0.0 }, 27.0, light, 0.75)
  pen.fill_style = "#fffbe6"
  brush.oval(pen, Point { x: 0.0, y: 0.0 }, 8.0, 9.0)
  paint_frame(pen)
  pen.restore()
}

// The beam shows whose lamp it is.
fn paint_beam(pen: Pen) {
  beam = pen.create_linear_gradient(0, 0, 0, 82)
  beam.add_color_stop(0, light.css(0.3))
  beam.add_color_stop(1, light.css(0.0))
  pen.fill_style = beam
  brush.path(pen, outline(6.0, 0.0, 38.0, 82.0))
  pen.fill()
}

fn paint_frame(pen: Pen) {
  pen.fill_style = brass
  for part in [outline(3.5, -12.0, 9.5, -6.0), outline(6.0, 7.0, 8.0, 11.0)] {
    brush.path(pen, part)
    pen.fill()
  }

  pen.stroke_style = brass
  pen.line_width = 1.8
  pen.begin_path()
  pen.arc(0, -12, 4.5, pi, 0)
  pen.stroke()
}

// A shape with a level top and bottom, which reach this far to each side.
fn outline(top_reach: F64, top: F64, bottom_reach: F64, bottom: F64) -> List<Point> {
  [
    Point { x: -top_reach, y: top },
    Point { x: top_reach, y: top },
    Point { x: bottom_reach, y: bottom },
    Point { x: -bottom_reach, y: bottom },
  ]
}
