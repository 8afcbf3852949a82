// Plays whole rounds and expeditions with breaks in them, beside Rounds that get the same moves
// with no break.
import random { Rng }
import test_tabs { BrowserTab, css }
import ../rules/dive { Dive }
import ../rules/puzzle { Puzzle }
import ../rules/round { Round }
import ../views/helpers { crab_named, open_expedition, open_paused }

with test_tabs

type Move = lamp | accuse | answer | finish

const whole_round: List<Move> = [:lamp, :lamp, :accuse, :answer, :answer, :answer, :finish]

fn make(move: Move, tab: BrowserTab, edit unbroken: Round, edit rng: Rng) {
  (crabs, names) = (copy unbroken.puzzle.colony, copy unbroken.puzzle.names)
  crab = rng.below(crabs.size())
  match move {
    :lamp => {
      tab.click(crab_named(names[crab]))
      tab.press("l")
      unbroken.place_lamp(crab)
    }
    :accuse => {
      helpers.accuse(tab, names[crab])
      unbroken.accuse(crab)
    }
    :answer => {
      index = rng.below(5)
      model = rng.choice(crabs.neighbors_of(unbroken.questions[index].crab))
        else panic("a crab has no neighbors")
      helpers.answer(tab, index + 1, names[model])
      expect unbroken.answer(index, model)
    }
    :finish => {
      tab.click(css("[aria-label=Questions] button:last-child"))
      for button in ["Reveal", "Reveal anyway"] { tab.click(button) }
      unbroken.finish()
    }
  }
}

fn expect_shown(tab: BrowserTab, unbroken: Round) {
  names = unbroken.puzzle.names
  expect tab.texts(css(".marker:has(.accused)")).first() == unbroken.accused().map(it => names[it])
  if unbroken.total() is some(total) {
    expect tab.texts(css(".total")) == ["{total} of 100"]
    expect tab.texts(css(".best")) == [", best score {total}"]
    tab.click("Points")
    expect tab.texts(css("tbody :is(.success, .danger)"))
      == unbroken.questions.map(question => question.answer.map(it => names[it]) else "no guess")
  } else if unbroken.phase is :linking(_) {
    for index, question in unbroken.questions {
      expect tab.count("Question {index + 1}, answered") == Int(question.answer is not none)
    }
  } else if not unbroken.puzzle.dive.is_lit() {
    tab.click(crab_named(names[0]))
    expect tab.is_visible("Put a lamp here ({unbroken.lamps_left()} left)")
  }
}

// A round takes a quarter of a minute, so this tries only a few. rules/moves.stet proves the rest.
test "two tabs that take turns, and are reloaded or reopened, play one unbroken round" {
  set_time_limit(240s)
  (dive, number) = (each(Dive.all), u32(each(0, 4_294_967_295)))
  var rng = random.stream(number, Int(dive))
  address = "/?dive={dive.name}&colony={number}"
  var tabs = [open_paused(address), open_paused(address)], unbroken = Round(Puzzle(dive, number))
  for move in whole_round {
    make(move, tabs[rng.below(2)], edit unbroken, edit rng)
    broken = rng.below(2)
    if rng.chance(0.7) {
      tabs[broken].reload()
    } else {
      tabs[broken].close()
      tabs[broken] = open_paused(address)
    }

    for tab in tabs { expect_shown(tab, unbroken) }
  }
}

// The air is tallied here by README.md's rules, without the Expedition type.
test "two tabs that take turns, and come back by any link, play one expedition on one tank" {
  set_time_limit(240s)
  number = u32(each(0, 4_294_967_295))
  var rng = random.new(number)
  address = "/?expedition={number}"
  var tabs = [open_expedition(address), open_expedition(address)], left = 30, totals = 0
  for dive in Dive.all {
    var unbroken = Round(Puzzle(dive, number)), filmed = 10
    for move in [Move.lamp, :accuse, :answer] {
      for _ in 0..1 + rng.below(if number == 0 { 3 } else { 8 }) {
        tabs[rng.below(2)].press("f")
        if left > 0 { (left, filmed) = (left - 1, filmed + 10) }
      }

      make(move, tabs[rng.below(2)], edit unbroken, edit rng)
      ways_back = [address, "/", "/?dive=abyss&colony={number}"]
      tabs[rng.below(2)].visit(ways_back[rng.below(3)])
      for tab in tabs {
        helpers.expect_air(tab, dive.title, left, filmed, number: number)
        expect_shown(tab, unbroken)
      }
    }

    make(:finish, tabs[rng.below(2)], edit unbroken, edit rng)
    total = unbroken.total() else panic("the round wasn't revealed")
    totals += total
    for tab in tabs {
      expect tab.texts(css(".total")) == ["{total} of 100"]
      tab.click("Go on")
    }
  }

  for tab in tabs {
    expect tab.texts(css(".score")) == ["{totals + 2 * left} points"]
  }
}
