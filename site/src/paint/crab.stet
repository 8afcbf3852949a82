// One crab, at one moment of its dance.
import browser
import math { tau }
import ../rules/dance
import ../rules/film { Clip }
import ../rules/layout { Point }
import ./brush { Pen }
import ./sprites { Fur, Sprites }

const bubble_ticks = 7

// `time` is in ticks, and `size` is how wide the crab is with its arms out.
pub fn paint(
  pen: Pen,
  parts: Sprites,
  clip: Clip,
  time: F64,
  place: Point,
  size: F64,
  is_lit: Bool,
) {
  pose = clip.pose(dance.tick_at(time)) else return
  (left, right) = clip.claws_at(time) else return
  fur = if is_lit { parts.by_rhythm[Int(pose.rhythm)] } else { parts.unlit }
  pen.save()
  pen.translate(place.x, place.y)
  pen.scale(size / 100.0, size / 100.0)
  if is_lit { fur.halo.stamp(pen) }
  paint_bubbles(pen, clip, time)

  // The body rises with its claws, and leans away from the higher one.
  pen.translate(0, 11.0 - 2.0 * (left + right))
  pen.rotate(0.13 * (left - right))
  if is_lit { parts.body.stamp(pen) } else { parts.unlit_body.stamp(pen) }
  paint_arm(pen, fur, -1.0, left)
  paint_arm(pen, fur, 1.0, right)
  pen.restore()
}

// A lowered arm curls in front of the legs, and a raised one curls over the head.
fn paint_arm(pen: Pen, fur: Fur, side: F64, raised: F64) {
  pen.save()
  pen.scale(side, 1)
  pen.translate(14, -1.0 - 4.0 * raised)
  pen.scale(0.86, 0.95)
  pen.rotate(0.3 - 1.4 * raised)
  fur.upper_arm.stamp(pen)
  pen.translate(sprites.upper_arm_length, 0)
  pen.rotate(-0.7 + 2.2 * (1.0 - raised).powi(3))
  fur.forearm.stamp(pen)
  pen.restore()
}

// Each hiccup lets out a bubble.
fn paint_bubbles(pen: Pen, clip: Clip, time: F64) {
  now = dance.tick_at(time)
  for tick in now - bubble_ticks + 1..=now {
    if not clip.is_hiccup(tick) { continue }
    age = (time - F64(tick)) / F64(bubble_ticks)
    pen.stroke_style = "rgb(225 245 255 / {1.0 - age * age})"
    pen.line_width = 1
    pen.begin_path()
    pen.arc(2.0 * (age * 7.0).sin(), -10.0 - 26.0 * age, 2.5 + 2.0 * age, 0, tau)
    pen.stroke()
  }
}
