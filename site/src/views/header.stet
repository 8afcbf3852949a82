import icons { Icon }
import widgets/dialog
import ../rules/dive { Dive }
import ../state/game
import ../state/keys
import ../state/records

pub view Header() {
  <header>
    <h1>"Which Crab Started It"</h1>
    <div class="segmented" role="group" aria-label="Dive">
      for level in Dive.all {
        <button
          aria-pressed={level == game.shown.dive}
          data-tip={describe(level)}
          on.click={if level != game.shown.dive { await start(level) }}
        >
          {level.title}
          if records.best(level) is some(best) {
            <span class="best"><span class="sr-only">", best score "</span>{best}</span>
          }
        </button>
      }
    </div>
    <button
      class="ghost icon"
      aria-label="New colony"
      data-tip="New colony"
      on.click={await start(game.shown.dive)}
    >
      <Icon name={icons.shuffle}/>
    </button>
    <button
      class="ghost icon"
      aria-label="How to play"
      data-tip="How to play"
      on.click={keys.set_help(true)}
    >
      <Icon name={icons.circle_question_mark}/>
    </button>
  </header>
}

fn describe(level: Dive) -> Text {
  light = if level.is_lit() { "all lit" } else { level.lamps.with_noun("lamp", "lamps") }
  best = records.best(level).map(total => " Your best is {total}.") else ""
  "{level.ground().spots.size} crabs, {light}.{best}"
}

fn start(level: Dive) {
  detail = "Your guesses so far won't be scored."
  if not game.outing.is_under_way()
      or await dialog.confirm(
        "Leave this colony?",
        detail: detail,
        accept: "Leave",
        decline: "Stay",
      ) {
    game.start(level)
  }
}
