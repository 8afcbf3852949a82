// An arrow runs the way that the moves do, from a model to the crab that copies it.
import browser
import ../rules/colony { CrabId }
import ../rules/layout { Layout, Point }
import ../rules/round { Round }
import ./brush { Pen }

pub table Kind | color: Str {
  guess        | "#fff3e0"
}

pub data Arrow { model: CrabId, follower: CrabId, kind: Kind }

pub fn of_guesses(played: Round) -> List<Arrow> {
  played.questions.filter_map(question => question.answer.map(model => Arrow {
    model,
    follower: question.crab,
    kind: :guess,
  }))
}

pub fn paint(pen: Pen, arrow: Arrow, arranged: Layout) {
  (from, to) = ends(arrow, arranged)
  pen.stroke_style = arrow.kind.color
  pen.fill_style = arrow.kind.color
  pen.line_width = 3.2
  along = (to - from) / max(from.distance_to(to), 1.0)
  neck = to - along * 11.0
  across = Point { x: -along.y, y: along.x } * 6.5
  brush.line(pen, from, neck)
  brush.path(pen, [to, neck + across, neck - across])
  pen.fill()
}

// An arrow stops short of both shells, which sit a little below their crabs' places.
fn ends(arrow: Arrow, arranged: Layout) -> (Point, Point) {
  drop = Point { x: 0.0, y: arranged.spacing * 0.09 }
  (from, to) = (arranged.places[arrow.model] + drop, arranged.places[arrow.follower] + drop)
  gap = arranged.spacing * 0.18 / max(from.distance_to(to), arranged.spacing * 0.4)
  (from.toward(to, gap), to.toward(from, gap))
}
