// An expedition's air, and the film that it buys.
import test_tabs { BrowserTab, TestColor, css, wait }
import ./helpers { breathe, crab_named, expect_air, next_frames, open_expedition, trace_color }

with test_tabs

const blue = TestColor { r: 70, g: 175, b: 255, a: 255 }
const yellow = TestColor { r: 255, g: 214, b: 70, a: 255 }

fn is_paused_at(tab: BrowserTab, tick: Int) -> Bool {
  tab.is_visible("Play") and tab.value("Tick") == "{tick}"
}

test "a colony begins paused with ten ticks, which are free to step through and replay" {
  set_time_limit(120s)
  tab = open_expedition()
  wait(1s)
  expect is_paused_at(tab, 0)
  expect_air(tab, "Glow", 30, 10)
  tab.click("Back a tick")
  expect is_paused_at(tab, 0)
  tab.click("Play")
  wait(3s)
  expect is_paused_at(tab, 10)
  tab.click("Forward a tick")
  expect is_paused_at(tab, 10)
  for button in ["Slow motion", "Play"] { tab.click(button) }
  wait(1s)
  expect tab.is_visible("Pause") and tab.value("Tick") == "3"
  expect_air(tab, "Glow", 30, 10)
}

fn is_blue(tab: BrowserTab, name: Str) -> Bool {
  next_frames()
  color = helpers.glow_of(tab, name)
  color.b > color.r
}

test "a breath adds ten ticks, and plays just those" {
  set_time_limit(120s)
  tab = open_expedition()
  if each(false, true) { tab.press("f") } else { tab.click("Film a second more") }
  expect tab.is_visible("Pause") and tab.value("Tick") == "10"
  expect_air(tab, "Glow", 29, 20)
  wait(3s)
  expect is_paused_at(tab, 20)
  tab.type("Tick", "12")
  expect not is_blue(tab, "Wisp")
  tab.click("Forward a tick")
  expect is_blue(tab, "Wisp")
}

test "holding the key down spends one breath, and an ordinary round has none to spend" {
  set_time_limit(120s)
  tab = open_expedition()
  tab.key_down("f")
  for _ in 0..3 { tab.key_repeat("f") }
  tab.key_up("f")
  expect_air(tab, "Glow", 29, 20)
  ordinary = helpers.open_colony(tick: 50, browser: "other")
  ordinary.press("f")
  expect is_paused_at(ordinary, 50) and not ordinary.is_visible("Film a second more")
}

// A bubble is a thin ring that's far brighter than the glow behind it.
fn has_bubble(tab: BrowserTab, name: Str) -> Bool {
  next_frames()
  List
    .filled_by(30, step => helpers.color_by(tab, name, 1.0, -11.0 - F64(step) / 2.0))
    .any(color => color.b > 150)
}

test "a bubble from before tick 0 isn't in the picture" {
  set_time_limit(120s)
  expect has_bubble(helpers.open_colony(browser: "other"), "Wisp")
  expect not has_bubble(open_expedition(), "Wisp")
}

test "the traces have the film, and nothing from before tick 0" {
  set_time_limit(120s)
  tab = open_expedition()
  tab.type("Tick", "10")
  tab.click(crab_named("Olaf"))
  next_frames()
  rows = tab.texts(css(".trace strong"))
  for (name, turns_blue_at) in [("Lint", 0), ("Olaf", 4), ("Wisp", 13)] {
    row = rows.find(name) else panic("{name} has no trace")
    for tick in 0..10 {
      expect trace_color(tab, row, 9.5 - F64(tick))
        == if tick < turns_blue_at { yellow } else { blue }
    }
  }

  for row in 0..rows.size {
    for ago in [10.5, 11.5, 13.0, 30.0, 60.0, 99.0] { expect trace_color(tab, row, ago).a == 0 }
  }
}

// Lint changes its rhythm at tick 597.
test "no guide or ring comes from before tick 0, until the reveal shows the whole dance" {
  set_time_limit(120s)
  tab = open_expedition()
  helpers.accuse(tab, "Lint")
  next_frames()
  for row in 0..tab.count(css(".trace")) {
    for ago in 2..100 { expect trace_color(tab, row, F64(ago), down: 5.2).a == 0 }
  }

  helpers.skip_questions(tab)
  next_frames()
  expect trace_color(tab, 0, 1.5) == blue and trace_color(tab, 0, 3.5) == yellow
  tab.click("Back a tick")
  expect is_paused_at(tab, 599)
}

test "a breath can be spent during the questions, but not after the reveal" {
  set_time_limit(120s)
  tab = open_expedition()
  helpers.accuse(tab, "Dune")
  breathe(tab, 2)
  expect_air(tab, "Glow", 28, 30)
  helpers.skip_questions(tab)
  breathe(tab, 1)
  expect_air(tab, "Glow", 28, 599)
  expect tab.is_disabled("Film a second more")
}

test "the picture, the breaths left and the button are in sight together, with no scrolling" {
  set_time_limit(120s)
  (width, height) = each((390, 844), (1280, 800), (1366, 650))
  tab = open_expedition()
  tab.resize(width, height)
  for target in [css(".crabs"), css(".breaths"), "Film a second more"] {
    box = tab.bounding_box(target)
    expect box.y >= 0.0 and box.y + box.height <= F64(height)
  }

  expect not tab.overflows_horizontally(css("html"))
}
