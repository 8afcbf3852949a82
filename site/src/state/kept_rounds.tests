// What becomes of a round at a reload, in a second tab, and when storage is full or damaged.
import test_tabs { BrowserTab, css }
import ../rules/samples { one_lamp }
import ../views/helpers { answer, crab_named, give_up, lit_crabs, open_colony }

with test_tabs

fn expect_dunes_reveal(tab: BrowserTab) {
  expect tab.texts(css(".total")) == ["2 of 100"]
  expect tab.has_text(css(".verdict"), "You accused Dune, who is 7 links from the leader")
  expect tab.has_text(css(".lag"), "Dune is 59 ticks behind Lint, over 7 links.")
  expect tab.texts(css(".best")) == [", best score 2"]
}

test "a revealed colony opens at its reveal, but only in the browser that revealed it" {
  set_time_limit(120s)
  tab = open_colony()
  give_up(tab, "Dune")
  tab.reload()
  expect_dunes_reveal(tab)
  expect open_colony(browser: "friend").is_visible("Who started it?")
}

test "a second tab on the colony follows the first to its reveal" {
  set_time_limit(120s)
  (first, second) = (open_colony(), open_colony())
  second.click(crab_named("Lint"))
  give_up(first, "Dune")
  expect not second.is_visible("Accuse Lint")
  for tab in [first, second] { expect_dunes_reveal(tab) }
}

test "a lamp stays where it was put, and only in its own colony" {
  set_time_limit(120s)
  tab = open_colony(dive: "abyss")
  tab.click(crab_named("Fern"))
  tab.click("Put a lamp here (1 left)")
  tab.reload()
  tab.click("Pause")
  tab.click(crab_named("Zed"))
  expect tab.is_disabled("Put a lamp here (0 left)") and tab.browser_messages() == []
  expect lit_crabs(tab) == ["Fig", "Sid", "Fern", "Flo"]
  tab.visit("/?dive=gloom&colony=7")
  tab.click(crab_named("Coco"))
  expect tab.is_enabled("Put a lamp here (3 left)")
}

test "a lamp that isn't spent is no move, and nothing is kept" {
  tab = open_colony()
  tab.click(crab_named("Olaf"))
  tab.press("l")
  expect tab.stored_keys(:local) == []
}

test "the questions reopen at the first that's unanswered, or else at the fifth" {
  set_time_limit(120s)
  tab = open_colony()
  helpers.accuse(tab, "Olaf")
  for (number, model) in [(1, "Lint"), (3, "Rita"), (5, "Echo")] { answer(tab, number, model) }
  tab.reload()
  expect tab.texts(css("h2")) == ["Whom does Otto copy?"]
  for (number, model) in [(4, "Kiwa"), (2, "Fern")] { answer(tab, number, model) }
  tab.reload()
  expect tab.texts(css("h2")) == ["Whom does Ned copy?"]
}

test "a tab that slept through another's moves can't undo or redo them" {
  set_time_limit(120s)
  (asleep, awake) = (open_colony(), open_colony(browser: "other"))
  last_move = each("Accuse Lint", crab_named("Lint"))
  if last_move == "Accuse Lint" {
    asleep.click(crab_named("Lint"))
  } else {
    helpers.accuse(asleep, "Dune")
  }

  give_up(awake, "Dune")
  for key in awake.stored_keys(:local) {
    asleep.store(:local, key, awake.stored(:local, key), is_heard: false)
  }

  asleep.click(last_move)
  expect_dunes_reveal(asleep)
  asleep.reload()
  expect_dunes_reveal(asleep)
}

test "a tab that slept through the last lamp can't put it somewhere else" {
  set_time_limit(120s)
  tab = open_colony(dive: "abyss")
  tab.click(crab_named("Zed"))
  tab.store(:local, "round/abyss/7", one_lamp, is_heard: false)
  tab.click("Put a lamp here (1 left)")
  expect lit_crabs(tab) == ["Fig", "Sid", "Fern", "Flo"]
  expect tab.stored(:local, "round/abyss/7") == one_lamp
}

test "a round that can't be saved is played out, and the browser asks before it's lost" {
  set_time_limit(120s)
  (finished, dropped) = (open_colony(), open_colony(browser: "other"))
  for tab in [finished, dropped] { tab.set_storage_full(true) }
  helpers.play(finished, "Olaf", ["Lint", "Fern", "Rita", "Kiwa", "Echo"])
  expect finished.texts(css(".total")) == ["80 of 100"]
  helpers.accuse(dropped, "Olaf")
  for tab in [finished, dropped] { tab.reload() }
  expect finished.browser_messages() == [] and dropped.browser_messages() == ["Leave site?"]
}

test "answers that couldn't be saved are kept with the next one that can" {
  set_time_limit(120s)
  tab = open_colony()
  helpers.accuse(tab, "Olaf")
  tab.set_storage_full(true)
  for (number, model) in [(1, "Lint"), (2, "Fern")] { answer(tab, number, model) }
  tab.set_storage_full(false)
  answer(tab, 3, "Rita")
  tab.reload()
  expect tab.texts(css("h2")) == ["Whom does Clem copy?"] and tab.browser_messages() == []
}

test "a round that's damaged or breaks a rule opens unplayed, and harms nothing else" {
  set_time_limit(120s)
  tab = open_colony()
  helpers.accuse(tab, "Olaf")
  tab.store(:local, "records", `{"best":{"glow":80}}`)
  tab.store(:local, "round/abyss/7", each(one_lamp.replace("3", "3,37"), Text(one_lamp[..20])))
  tab.visit("/?dive=abyss&colony=7")
  tab.click(crab_named("Fern"))
  tab.click("Put a lamp here (1 left)")
  expect tab.stored(:local, "round/abyss/7") == one_lamp
  expect tab.texts(css(".best")) == [", best score 80"]
  tab.visit("/?dive=glow&colony=7")
  expect tab.texts(css(".marker:has(.accused)")) == ["Olaf"]
}

test "a round outlasts 500 later ones" {
  set_time_limit(240s)
  first = open_colony()
  give_up(first, "Dune")
  first.close()

  tab = test_tabs.open_blank_tab()
  for number in 0..499 { tab.store(:local, "round/abyss/{number}", one_lamp) }
  tab.visit("/?dive=gloom&colony=7")
  helpers.accuse(tab, "Coco")
  expect tab.stored_keys(:local).count(key => key.starts_with("round/")) == 501
  tab.visit("/?dive=glow&colony=7")
  expect_dunes_reveal(tab)
}

type Progress = picked | lamp_spent | accused | revealed | left

test "the browser asks before a reload just when that would lose a round in progress" {
  set_time_limit(120s)
  (progress, is_full) = (each(Progress.all), each(false, true))
  tab = open_colony(dive: "gloom")
  tab.set_storage_full(is_full)
  tab.click(crab_named("Coco"))
  match progress {
    :picked => {}
    :lamp_spent => tab.click("Put a lamp here (3 left)")
    :accused => tab.click("Accuse Coco")
    :revealed => give_up(tab, "Coco")
    :left => for button in ["Accuse Coco", "New colony", "Leave"] { tab.click(button) }
  }

  tab.reload()
  asked: List<Text> = if is_full and progress is :lamp_spent | :accused {
    ["Leave site?"]
  } else {
    []
  }

  expect tab.browser_messages() == asked
}

test "a lamp in a mended colony is kept under its own key, reopens, and bars its expedition" {
  set_time_limit(120s)
  tab = helpers.open_paused("/?dive=gloom&colony=20270110")
  tab.click(crab_named("Quin"))
  tab.click("Put a lamp here (3 left)")
  expect tab.stored_keys(:local).sorted() == ["latest", "round/gloom/20270110/mended"]
  tab.visit("/")
  expect tab.address() == "/?dive=gloom&colony=20270110"
  tab.click(crab_named("Quin"))
  expect tab.is_visible("Put a lamp here (2 left)")
  tab.visit("/?expedition=20270110")
  expect tab.texts(css("h2")) == ["Gloom 20270110 has been played"]
}
