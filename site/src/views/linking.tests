import test_tabs { BrowserTab, css }
import ./helpers { accuse, color_between, crab_named, next_frames, open_colony, trace_color }

with test_tabs

test "an accusation leads to five questions, nearest the leader first" {
  tab = open_colony()
  accuse(tab, "Otto")
  expect tab.texts(css(".marker:has(.accused)")) == ["Otto"]

  // Otto would have been one of them.
  for index, name in ["Fern", "Zed", "Clem", "Ned", "Flo"] {
    if index > 0 { tab.click("Next crab") }
    expect tab.texts(css("h2")) == ["Whom does {name} copy?"]
  }
}

test "only a neighbor can be the answer, and an answer can be changed and come back to" {
  tab = open_colony()
  accuse(tab, "Lint")
  expect tab.texts(css(".marker:enabled")) == ["Rita", "Otto", "Tuft", "Lint"]
  expect tab.texts(css(".trace:enabled strong")) == ["Rita", "Otto", "Tuft", "Lint"]
  tab.click(crab_named("Rita"))
  tab.click(css(".trace", text: "Tuft 9 behind"))
  tab.click("Next crab")
  expect tab.count(css(".trace[aria-pressed=true]")) == 0
  tab.click("Question 1, answered")
  expect tab.texts(css(".answer")) == ["You say that Fern copies Tuft."]
  next_frames()
  expect color_between(tab, "Tuft", "Fern") == (255, 243, 224)
  expect color_between(tab, "Rita", "Fern") != (255, 243, 224)
}

// How many ticks before the present each ring in a row is. This looks at the rings' tops.
fn rings(tab: BrowserTab, row: Int) -> List<Int> {
  List.filled_by(100, ago => ago).filter(ago => trace_color(tab, row, F64(ago), down: 5.0).a > 200)
}

test "a crab has its model's rings, its delay later, and one more" {
  set_time_limit(120s)
  tab = open_colony(tick: 280)
  accuse(tab, "Lint")
  tab.click("Question 2")
  next_frames()
  expect tab.texts(css(".trace strong")) == ["Otto", "Zed", "Ida", "Rita", "Clem", "Fern", "Tuft"]
  (ottos, ferns) = (rings(tab, 0), rings(tab, 5))
  expect ottos.size == 3 and ferns.size == 2
  for ago in ferns { expect ottos.has((ago - 5).floor_mod(100)) }
}

test "the page asks before it reveals with questions open, or drops a round in progress" {
  tab = open_colony()
  accuse(tab, "Lint")
  tab.click(crab_named("Lint"))
  tab.click("Question 5")
  tab.click("Reveal")
  expect tab.is_visible("Reveal with 4 questions unanswered?")
  tab.click("Keep guessing")
  tab.click("Abyss")
  tab.click("Stay")
  expect tab.is_visible("Whom does Ned copy?") and tab.is_visible("Question 1, answered")
  tab.click("Abyss")
  tab.click("Leave")
  expect tab.is_visible("Who started it?") and tab.count(css(".marker")) == 48
}

test "a double click doesn't skip a question" {
  tab = open_colony()
  accuse(tab, "Lint")
  tab.double_click("Next crab")
  expect tab.is_visible("Whom does Otto copy?")
}

test "a hiccup that has just happened has one ring, and not one at each end" {
  tab = open_colony(tick: 282)
  accuse(tab, "Lint")
  expect tab.texts(css(".trace strong"))[4] == "Lint"
    and trace_color(tab, 4, 0.0, down: 5.2).a > 200
  expect trace_color(tab, 4, 99.1, down: 8.0).a == 0
}
