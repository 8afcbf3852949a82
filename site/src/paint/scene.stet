// One frame of the colony.
import browser
import ../rules/colony { CrabId }
import ../rules/film { Clip }
import ../rules/layout { Layout }
import ./arrows { Arrow }
import ./brush { Pen }
import ./crab
import ./lamp
import ./sprites { Sprites }
import ./water

pub data Look { is_lit: Bool, is_faded: Bool, head_start: F64 }

// All that can differ from one frame to the next.
pub data Frame {
  time: F64,
  arranged: Layout,
  looks: List<Look>,
  lamps: List<CrabId>,
  lamp_opacity: F64,
  arrows: List<Arrow>,
  water_opacity: F64,
}

pub fn paint(pen: Pen, parts: Sprites, clips: [Clip], frame: Frame) {
  pen.clear_rect(0, 0, layout.width, layout.height)
  pen.global_alpha = frame.water_opacity
  water.paint(pen, frame.time)
  pen.global_alpha = frame.lamp_opacity
  for id in frame.lamps {
    lamp.paint(pen, frame.arranged.places[id], frame.arranged.spacing)
  }

  for id, place in frame.arranged.places {
    look = frame.looks[id]
    pen.global_alpha = if look.is_faded { 0.3 } else { 1.0 }
    time = frame.time + look.head_start
    crab.paint(pen, parts, clips[id], time, place, frame.arranged.spacing, look.is_lit)
  }

  pen.global_alpha = 1
  arrows.paint(pen, frame.arrows, frame.arranged)
}
