import test_tabs { css }
import ./helpers { crab_named, next_frames, open_colony, trace_color, turns_blue }

with test_tabs

test "the traces show when a new rhythm reached a crab and each of its neighbors" {
  tab = open_colony(tick: 280)
  tab.click(crab_named("Zed"))
  next_frames()
  expect tab.texts(css(".trace strong")) == ["Zed", "Ida", "Rita", "Otto"]

  // They trail Lint, who changed 37 ticks ago, by 22, 30, 16 and 14 ticks.
  for row, ticks_ago in [15, 7, 21, 23] { expect turns_blue(tab, row, ticks_ago) }
  tab.click("Forward a tick")
  next_frames()
  expect turns_blue(tab, 0, 16)
}

test "a trace's row picks its crab, and the traces follow while paused" {
  tab = open_colony(tick: 280)
  tab.click(crab_named("Zed"))
  tab.click(css(".trace", text: "Rita 6 ahead"))
  next_frames()
  expect tab.texts(css(".trace strong")) == ["Rita", "Zed", "Otto", "Fern"]
  for row, ticks_ago in [21, 15, 23, 28] { expect turns_blue(tab, row, ticks_ago) }
}

test "the left claw is above the line, and the right one below it" {
  tab = open_colony(tick: 420)
  tab.click(crab_named("Lint"))
  next_frames()
  expect trace_color(tab, 0, 50.0, down: 22.0).a == 255
    and trace_color(tab, 0, 50.0, down: 36.0).a == 0
  expect trace_color(tab, 0, 10.0, down: 22.0).a == 0
    and trace_color(tab, 0, 10.0, down: 36.0).a == 255
}

test "a crab in the dark has no trace until it's lit" {
  tab = open_colony(dive: "gloom")
  tab.click(crab_named("Coco"))
  next_frames()
  expect tab.count(css(".trace"), showing: "in the dark") == 4 and trace_color(tab, 1, 20.0).a == 0
  tab.click("Put a lamp here (3 left)")
  next_frames()
  expect tab.count(css(".trace"), showing: "in the dark") == 0
    and trace_color(tab, 1, 20.0).a == 255
}
