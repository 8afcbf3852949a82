// One frame of the colony.
import browser
import ../rules/layout { Layout }
import ../rules/round { Round }
import ./brush { Pen }
import ./crab
import ./sprites { Sprites }
import ./water

pub fn paint(pen: Pen, parts: Sprites, played: Round, arranged: Layout, time: F64) {
  pen.clear_rect(0, 0, layout.width, layout.height)
  water.paint(pen, time)
  for id, place in arranged.places {
    crab.paint(
      pen,
      parts,
      played.puzzle.dances[id],
      time,
      place,
      arranged.spacing,
      played.is_lit(id),
    )
  }
}
