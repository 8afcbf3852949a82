import test_tabs { css, open_tab, wait }
import ./views/helpers { accuse, crab_named, give_up, open_colony, play }

with test_tabs

test "the page opens on the easiest dive, and another can be chosen" {
  tab = open_tab("/")
  expect tab.texts(css("header [aria-pressed=true]")) == ["Glow"]
  tab.click("Abyss")
  expect tab.texts(css("header [aria-pressed=true]")) == ["Abyss"]
}

test "the keys do what the help says" {
  tab = open_colony(dive: "gloom", tick: 50)
  for key in [".", ".", ",", "s", "l"] { tab.press(key) }
  expect tab.value("Tick") == "51" and tab.attribute("Slow motion", "aria-pressed") == "true"
  tab.press_in(crab_named("Coco"), "enter")
  tab.press("l")
  expect tab.is_visible("Put a lamp here (2 left)")
  tab.press("?")
  expect tab.is_visible("Back to the crabs")
  tab.press("escape")
  tab.press("p")
  expect tab.is_visible("Pause") and not tab.is_visible("Back to the crabs")
}

test "a round fits a phone, and the next one starts with the colony in view" {
  set_time_limit(120s)
  tab = open_colony()
  tab.resize(340, 640)
  expect not tab.overflows_horizontally(css("html"))
  play(tab, "Dune", ["Lint", "Fern", "Rita", "Kiwa", "Echo"])
  expect not tab.overflows_horizontally(css("html"))
  tab.click("Play again")
  expect tab.bounding_box(css(".crabs")).y >= -1.0
}

test "random clicks break nothing, during the questions or after the reveal" {
  set_time_limit(240s)
  tab = open_colony()
  if each(false, true) { give_up(tab, "Kiwa") } else { accuse(tab, "Kiwa") }
  tab.run_random_steps(25)
}

test "random clicks break nothing on an expedition" {
  set_time_limit(240s)
  tab = helpers.open_expedition()
  helpers.breathe(tab, 2)
  give_up(tab, "Kiwa")
  tab.run_random_steps(25)
}

test "a smaller colony can replace a larger one whose traces are playing" {
  set_time_limit(120s)
  tab = open_colony(dive: "abyss", tick: 90)
  if each(false, true) { give_up(tab, "Kiwa") } else { tab.click(crab_named("Kiwa")) }
  tab.click("Play")
  tab.click("Glow")
  wait(1s)
  expect tab.count(css(".marker")) == 24 and tab.count(css(".trace")) == 0
}

test "New colony deals other crabs, but asks first if a lamp has been spent" {
  tab = open_colony(dive: "gloom")
  names = tab.texts(css(".marker"))
  tab.click(crab_named("Coco"))
  tab.click("Put a lamp here (3 left)")
  tab.click("New colony")
  expect tab.texts(css(".marker")) == names
  tab.click("Leave")
  expect tab.count(css(".marker")) == 36 and tab.texts(css(".marker")) != names
}
