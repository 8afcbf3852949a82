// Where the points came from.
import fields
import extra/data_table
import ../rules/colony { CrabId }
import ../rules/score { Question }
import ../state/game

// From this many links on, the credit stays the same.
const last_rung = 5

data Line { crab: Text, guess: Text, model: Text, points: Int }
Line is fields.Fields

fn line_for(question: Question) -> Line {
  model = game.shown.colony.model_of(question.crab) else panic("the leader was asked about")
  Line {
    crab: game.name_of(question.crab),
    guess: question.answer.map(crab => game.name_of(crab)) else "no guess",
    model: game.name_of(model),
    points: score.for_answer(game.shown.colony, question),
  }
}

pub view Scorecard(accused: CrabId) {
  live lines = game.current.questions.map(question => line_for(question))
  live columns = [
    data_table.column("crab", "Crab", sortable: false),
    data_table.column("guess", "You said", sortable: false),
    data_table.column("model", "It copies", sortable: false),
    data_table.column("points", "Points", sortable: false, numeric: true),
  ]
  live answers = data_table.table(@lines, line => line.crab, @columns)

  <Ladder reached={min(game.shown.colony.depth(accused), last_rung)}/>
  <data_table.Table table={@answers} label="Your links" cards={false} class="answers">
    view cell(line, field) {
      <span
        class.success={field == "guess" and line.points > 0}
        class.danger={field == "guess" and line.points == 0}
      >
        {@answers.cell_text(line, field)}
      </span>
    }
  </data_table.Table>
}

view Ladder(reached: Int) {
  <ol class="ladder" aria-label="Points for an accusation">
    for links in 0..=last_rung {
      <li aria-current={links == reached}>
        <strong>{score.credit(links)}</strong>
        <small>
          match links {
            0 => "leader"
            scorecard.last_rung => "{links} or more"
            else => "{links.with_noun("link", "links")}"
          }
        </small>
      </li>
    }
  </ol>
}
