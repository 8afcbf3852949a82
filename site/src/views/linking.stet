// The panel for the second part of a round, in which the player guesses who copies whom.
import icons { Icon }
import widgets/dialog
import ../paint/traces { Chart, Row }
import ../rules/score { Question }
import ../state/game
import ../state/pick
import ./trace_list { TraceList }

pub view Linking(question: Question) {
  live name = game.name_of(question.crab)
  live rows = pick.compared.map(crab => Row { crab, gap: pick.gap_of(crab) })
  live chart = Chart { rows: @rows, shows_hiccups: true }

  <hgroup>
    <p class="step">"Step 2 of 3"</p>
    <h2 aria-live="polite">"Whom does {@name} copy?"</h2>
  </hgroup>
  <p class="muted">
    "Each ring is a hiccup, and hiccups get copied too. Find the neighbor that's a little ahead of "
    "{@name}, with the same pattern of rings but one fewer."
  </p>
  <div class="actions">
    <QuestionPicker/>
    <Onward/>
  </div>
  <TraceList chart={@chart} label="{@name} and its neighbors"/>
  <small class="muted answer" role="status">
    match question.answer {
      some(model) => "You say that {@name} copies {game.name_of(model)}."
      none => "Pick a neighbor, here or in the picture. It helps to pause."
    }
  </small>
}

view QuestionPicker() {
  <div class="segmented" role="group" aria-label="Questions">
    for index, question in game.current.questions key index {
      <button
        aria-label={
          if question.answer is none {
            "Question {index + 1}"
          } else {
            "Question {index + 1}, answered"
          }
        }
        aria-pressed={index == pick.question_index}
        on.click={pick.show_question(index)}
      >
        if question.answer is none { "{index + 1}" } else { <Icon name={icons.check}/> }
      </button>
    }
  </div>
}

view Onward() {
  live is_last =
    pick.question_index + 1 == game.current.questions.size or game.current.unanswered() == 0

  <button
    class.primary={pick.chosen is not none}
    on.click={
      // This button appears where Accuse was, so a double click would skip a question.
      if event.click_count > 1 { return }
      if @is_last { await finish() } else { pick.show_question(pick.question_index + 1) }
    }
  >
    if @is_last { "Reveal" } else { "Next crab" }
  </button>
}

fn finish() {
  left = game.current.unanswered()
  title = "Reveal with {left.with_noun("question", "questions")} unanswered?"
  if left == 0 or await dialog.confirm(title, accept: "Reveal anyway", decline: "Keep guessing") {
    game.finish()
  }
}
