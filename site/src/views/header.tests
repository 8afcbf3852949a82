import clock { FakeClock }
import test_tabs { BrowserTab, css }
import ./helpers { breathe, expect_air }

// It's 15:05 on 7 January 2027 in London, and five past midnight in Tokyo.
with Clock = FakeClock { ms: 1_799_334_300_000 }
with test_tabs

test "the button opens the expedition of the player's own date" {
  set_time_limit(120s)
  (zone, number) = each(("Asia/Tokyo", 20_270_108), ("Europe/London", 20_270_107))
  tab = test_tabs.open_blank_tab()
  tab.set_time_zone(zone)
  tab.visit("/")
  tab.click("Expedition")
  expect_air(tab, "Glow", 30, 10, number: number)
  expect tab.address() == "/?expedition={number}" and tab.is_visible("Play")
  breathe(tab, 1)
  for button in ["New colony", "Leave"] { tab.click(button) }
  tab.visit("/")
  expect helpers.is_ordinary(tab)
  tab.click("Expedition")
  expect_air(tab, "Glow", 29, 20, number: number)
  if zone == "Asia/Tokyo" {
    helpers.give_up(tab, "Wisp")
    expect tab.texts(css("h2")) == ["Wisp started it!"]
  }
}

test "the page asks before it leaves a round for an expedition, or an expedition for a round" {
  set_time_limit(120s)
  tab = helpers.open_colony()
  helpers.accuse(tab, "Olaf")
  for button in ["Expedition", "Stay"] { tab.click(button) }
  expect tab.is_visible("Whom does Fern copy?")
  for button in ["Expedition", "Leave"] { tab.click(button) }
  breathe(tab, 1)
  tab.click("Expedition")
  tab.click("Abyss")
  expect tab.is_visible("Leave this expedition?")
  tab.click("Stay")
  expect_air(tab, "Glow", 29, 20, number: 20_270_107)
  for button in ["Abyss", "Leave"] { tab.click(button) }
  expect tab.address() == "/?dive=abyss" and tab.count(css(".air")) == 0 and tab.is_visible("Pause")
}

test "New colony says what leaving a round or an expedition means, and Stay keeps the round" {
  set_time_limit(120s)
  tab = helpers.open_colony()
  helpers.accuse(tab, "Olaf")
  tab.click("New colony")
  expect tab.is_visible("Leave this colony?")
  expect tab.is_visible("Your guesses so far won't be scored.")
  tab.click("Stay")
  for index, model in ["Lint", "Fern", "Rita", "Kiwa"] { helpers.answer(tab, index + 1, model) }
  for button in ["Question 5", "Reveal"] { tab.click(button) }
  expect tab.is_visible("Reveal with 1 question unanswered?")
  tab.click("Reveal anyway")
  expect tab.texts(css(".total")) == ["70 of 100"]

  tab.visit("/?expedition=8")
  breathe(tab, 1)
  tab.click("New colony")
  expect tab.is_visible("Leave this expedition?")
  expect tab.is_visible("It has no score until its third reveal.")
}

test "a dive's tooltip gives its crabs, its light and any best" {
  set_time_limit(120s)
  tab = helpers.open_colony()
  helpers.give_up(tab, "Lint")
  tips = [1, 2, 3].filter_map(
    place => tab.attribute(css("[aria-label=Dive] button:nth-child({place})"), "data-tip")
  )
  expect tips == ["24 crabs, all lit. Your best is 50.", "36 crabs, 3 lamps.", "48 crabs, 1 lamp."]
}

test "a kept expedition's questions can replace a larger colony's, while its traces are playing" {
  set_time_limit(120s)
  tab = helpers.open_expedition("/?expedition=20270107")
  breathe(tab, 1)
  helpers.accuse(tab, tab.texts(css(".marker"))[0])
  tab.visit("/?dive=abyss&colony=7")
  helpers.accuse(tab, "Zed")
  tab.click("Question 5")
  for button in ["Expedition", "Leave"] { tab.click(button) }
  helpers.next_frames()
  expect_air(tab, "Glow", 29, 20, number: 20_270_107)
  expect tab.attribute("Question 1", "aria-pressed") == "true" and tab.is_visible("Play")
}

fn is_on(tab: BrowserTab) -> Bool { tab.attribute(css(".expedition"), "aria-pressed") == "true" }

test "the button is on whenever an expedition is open, even one that isn't today's or is barred" {
  set_time_limit(120s)
  tab = helpers.open_expedition()
  expect is_on(tab)
  for accused in ["Dune", "Brine", "Zed"] {
    helpers.give_up(tab, accused)
    expect is_on(tab)
    tab.click("Go on")
    expect is_on(tab)
  }

  expect tab.is_visible("Back at the surface")
  tab.click("New colony")
  expect not is_on(tab)

  other = helpers.open_colony(browser: "other")
  helpers.accuse(other, "Dune")
  expect not is_on(other)
  other.visit("/?expedition=7")
  expect other.is_visible("Glow 7 has been played") and is_on(other)
}

test "the help explains expeditions, and lists their key" {
  tab = helpers.open_expedition()
  tab.click("How to play")
  expect tab.has_text(css(".expeditions"), "one tank of 30 breaths")
  expect tab.has_text(css(".expeditions"), "plus 2 for each breath left")
  expect tab.has_text(css(".shortcuts"), "Film a second more")
}

test "on a phone, the header keeps to two rows, even with four top scores" {
  tab = test_tabs.open_blank_tab()
  tab.store(:local, "records", `{"best":{"glow":100,"gloom":100,"abyss":100,"expedition":360}}`)
  tab.visit("/?expedition=7")
  tab.resize(390, 844)
  expect tab.count(css(".best")) == 4 and tab.bounding_box(css(".page > header")).height < 110.0
}
