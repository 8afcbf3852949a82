import test_tabs { BrowserTab, css, wait }
import ./helpers { crab_named, open_colony, play, trace_color, turns_blue }

with test_tabs

fn revealed() -> BrowserTab {
  tab = open_colony(tick: 280)
  play(tab, "Kiwa", ["Lint", "Fern", "Rita", "Kiwa", "Echo"])
  tab
}

test "the line-up runs from the leader to the accused, and marks each delay" {
  tab = revealed()
  expect tab.texts(css(".trace")) == ["Lint", "Fern 9 ticks", "Tuft 9 ticks", "Kiwa 5 ticks"]
  expect tab.has_text(css(".lag"), "Kiwa is 23 ticks behind Lint, over 3 links.")
  for row, ticks_ago in [37, 28, 19, 14] { expect turns_blue(tab, row, ticks_ago) }

  // Kiwa's bar spans the gap from Tuft's change to its own.
  is_bar = [20.0, 18.5, 14.5].map(ago => trace_color(tab, 3, ago, down: 7.0).a == 255)
  expect is_bar == [false, true, true]
}

test "with the delays taken out, every crab changes at the leader's tick" {
  tab = revealed()
  tab.click("Take out the delays")
  wait(2s)
  for row in 0..4 { expect turns_blue(tab, row, 37) }
  dune = helpers.glow_of(tab, "Dune")
  expect dune.b > dune.r
}

test "the slide can be turned back halfway" {
  tab = revealed()
  tab.click("Take out the delays")
  wait(700ms)
  expect not turns_blue(tab, 3, 14)
  tab.click("Take out the delays")
  wait(2s)
  expect turns_blue(tab, 3, 14)
}

test "any crab can be traced back, and the leader is shown with its followers" {
  tab = revealed()
  tab.click(crab_named("Suki"))
  expect tab.texts(css(".trace")) == ["Lint", "Olaf 7 ticks", "Wisp 9 ticks", "Suki 8 ticks"]
  tab.click(css(".trace", text: "Lint"))
  expect tab.texts(css(".trace")) == ["Lint", "Fern 9 ticks", "Olaf 7 ticks"]
}

test "after a right accusation, the line-up runs to the last crab that was asked about" {
  set_time_limit(120s)
  tab = open_colony()
  helpers.give_up(tab, "Lint")
  expect tab.texts(css(".trace strong")) == ["Lint", "Fern", "Tuft", "Kiwa", "Echo", "Ned"]
  expect tab.has_text(css(".lag"), "Ned is 33 ticks behind Lint, over 5 links.")
  tab.click(crab_named("Lint"))
  expect tab.has_text(css(".lag"), "Lint copies nobody, and these crabs copy Lint.")
}
