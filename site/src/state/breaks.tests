// Plays whole rounds with breaks in them, beside a Round that gets the same moves with no break.
import random { Rng }
import test_tabs { BrowserTab, css }
import ../rules/dive { Dive }
import ../rules/puzzle { Puzzle }
import ../rules/round { Round }
import ../views/helpers { crab_named, open_paused }

with test_tabs

type Move = lamp | accuse | answer | finish

const whole_round: List<Move> = [:lamp, :lamp, :accuse, :answer, :answer, :answer, :finish]

fn make(move: Move, tab: BrowserTab, edit unbroken: Round, edit rng: Rng) {
  (crabs, names) = (copy unbroken.puzzle.colony, copy unbroken.puzzle.names)
  crab = rng.below(crabs.size())
  match move {
    :lamp => {
      tab.click(crab_named(names[crab]))
      tab.press("l")
      unbroken.place_lamp(crab)
    }
    :accuse => {
      helpers.accuse(tab, names[crab])
      unbroken.accuse(crab)
    }
    :answer => {
      index = rng.below(5)
      model = rng.choice(crabs.neighbors_of(unbroken.questions[index].crab))
        else panic("a crab has no neighbors")
      tab.click(css("[aria-label=Questions] button:nth-child({index + 1})"))
      tab.click(crab_named(names[model]))
      expect unbroken.answer(index, model)
    }
    :finish => {
      tab.click(css("[aria-label=Questions] button:last-child"))
      for button in ["Reveal", "Reveal anyway"] { tab.click(button) }
      unbroken.finish()
    }
  }
}

fn expect_shown(tab: BrowserTab, unbroken: Round) {
  names = unbroken.puzzle.names
  expect tab.texts(css(".marker:has(.accused)")).first() == unbroken.accused().map(it => names[it])
  if unbroken.total() is some(total) {
    expect tab.texts(css(".total")) == ["{total} of 100"]
    expect tab.texts(css(".best")) == [", best score {total}"]
    tab.click("Points")
    expect tab.texts(css("tbody :is(.success, .danger)"))
      == unbroken.questions.map(question => question.answer.map(it => names[it]) else "no guess")
  } else if unbroken.phase is :linking(_) {
    for index, question in unbroken.questions {
      expect tab.count("Question {index + 1}, answered") == Int(question.answer is not none)
    }
  } else if not unbroken.puzzle.dive.is_lit() {
    tab.click(crab_named(names[0]))
    expect tab.is_visible("Put a lamp here ({unbroken.lamps_left()} left)")
  }
}

// A round takes a quarter of a minute, so this tries only a few. rules/moves.stet proves the rest.
test "two tabs that take turns, and are reloaded or reopened, play one unbroken round" {
  set_time_limit(240s)
  (dive, seed) = (each(Dive.all), u32(each(0, 4_294_967_295)))
  var rng = random.stream(seed, Int(dive))
  address = "/?dive={dive.name}&colony={seed}"
  var tabs = [open_paused(address), open_paused(address)], unbroken = Round(Puzzle(dive, seed))
  for move in whole_round {
    make(move, tabs[rng.below(2)], edit unbroken, edit rng)
    broken = rng.below(2)
    if rng.chance(0.7) {
      tabs[broken].reload()
    } else {
      tabs[broken].close()
      tabs[broken] = open_paused(address)
    }

    for tab in tabs { expect_shown(tab, unbroken) }
  }
}
