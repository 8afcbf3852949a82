import icons { Icon }
import locale
import ../rules/dive { Dive }
import ../state/game
import ../state/keys
import ../state/records
import ../state/session
import ./leaving { may_leave }

pub view Header() {
  live dive_shown = if session.outing.stop() is none | some(:colony(_)) {
    some(game.shown.dive)
  } else {
    none
  }

  <header>
    <h1>"Which Crab Started It"</h1>
    <div class="segmented" role="group" aria-label="Dive">
      for level in Dive.all {
        <button
          aria-pressed={level == @dive_shown}
          data-tip={describe(level)}
          on.click={if level != @dive_shown and await may_leave() { game.start(level) }}
        >
          {level.title}
          <Best score={records.best(level)}/>
        </button>
      }
    </div>
    <button
      class="expedition"
      aria-pressed={session.outing is :expedition(_, _)}
      data-tip="Today's three dives, on one tank of air"
      on.click={await start_todays()}
    >
      "Expedition"
      <Best score={records.best_expedition()}/>
    </button>
    <button
      class="ghost icon"
      aria-label="New colony"
      data-tip="New colony"
      on.click={if await may_leave() { game.start(game.shown.dive) }}
    >
      <Icon name={icons.shuffle}/>
    </button>
    <button
      class="ghost icon"
      aria-label="How to play"
      data-tip="How to play"
      on.click={keys.set_help(true)}
    >
      <Icon name={icons.circle_question_mark}/>
    </button>
  </header>
}

view Best(score: Int?) {
  if score is some(best) {
    <span class="best"><span class="sr-only">", best score "</span>{best}</span>
  }
}

fn describe(level: Dive) -> Text {
  light = if level.is_lit() { "all lit" } else { level.lamps.with_noun("lamp", "lamps") }
  best = records.best(level).map(total => " Your best is {total}.") else ""
  "{level.ground().spots.size} crabs, {light}.{best}"
}

fn start_todays() {
  today = locale.local_date(Clock.now()) else panic("the browser doesn't know its own time zone")
  number = u32(10_000 * today.year + 100 * today.month + today.day)
  if session.outing is :expedition(trip, _) and trip.number == number { return }
  if await may_leave() { game.start_expedition(number) }
}
