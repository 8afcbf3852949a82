import test_tabs { BrowserTab, css, open_tab, wait }

with test_tabs

fn tick_shown(tab: BrowserTab) -> Int {
  tick = tab.value("Tick").to_int() else panic("the slider has no number")
  expect tab.texts(css(".clock")) == ["tick {tick}"]
  tick
}

fn ticks_in_two_seconds(tab: BrowserTab) -> Int {
  before = tick_shown(tab)
  wait(2s)
  tick_shown(tab) - before
}

test "ten ticks play in a second, or three in slow motion, and none while paused" {
  tab = open_tab("/")
  tab.set_frame_rate(5)
  wait(450ms)
  expect ticks_in_two_seconds(tab) == 20
  tab.click("Slow motion")
  expect ticks_in_two_seconds(tab) == 6
  tab.click("Pause")
  expect ticks_in_two_seconds(tab) == 0
}

test "the slider and the steps pause the recording, which wraps at both ends" {
  tab = open_tab("/")
  tab.type("Tick", "599")
  expect tab.is_visible("Play") and tick_shown(tab) == 599
  tab.click("Forward a tick")
  expect tick_shown(tab) == 0
  tab.click("Back a tick")
  tab.click("Back a tick")
  expect tick_shown(tab) == 598
}

test "it starts paused for someone who has asked for less motion" {
  tab = test_tabs.open_blank_tab()
  tab.set_reduced_motion(true)
  tab.visit("/")
  expect tab.is_visible("Play") and ticks_in_two_seconds(tab) == 0
}
