import test_tabs { BoundingBox, BrowserTab, TestColor, css, open_tab, wait }

// Opens a known colony, paused at a tick. The page tests' answers were worked out by hand from its
// tree, which is given here for Glow, with each crab's delay.
//
//     Lint ┬ Fern 9 ┬ Rita 7 ─ Zed 6 ─ Ida 8
//          │        ├ Otto 5
//          │        └ Tuft 9 ─ Kiwa 5 ┬ Clem 5
//          │                          └ Echo 5 ─ Ned 5 ┬ Iggy 7
//          │                                           └ Dot 6 ┬ Pip 8
//          │                                                   └ Flo 8
//          └ Olaf 7 ─ Wisp 9 ┬ Una 7 ─ Vera 9 ─ Silt 9 ─ Fuzz 9 ─ Dune 9
//                            └ Suki 8 ─ Cleo 5
//
// Lint starts to pump, in yellow, at tick 187, and to sway, in blue, at 243. It waves its left claw
// from 329, and its right from 389.
pub fn open_colony(dive: Str = "glow", tick: Int = 0, browser: Str = "tab") -> BrowserTab {
  tab = open_paused("/?dive={dive}&colony=7", browser: browser)
  tab.type("Tick", "{tick}")
  tab
}

pub fn open_paused(address: Str, browser: Str = "tab") -> BrowserTab {
  tab = open_tab(address, browser: browser)
  tab.set_frame_rate(5)
  tab.click("Pause")
  tab
}

pub fn crab_named(name: Str) -> Text { css(".marker", text: name) }

pub fn next_frames() { wait(500ms) }

// Where a crab is in the picture, in pixels.
pub fn center_of(tab: BrowserTab, name: Str) -> (F64, F64) {
  (picture, marker) = (tab.bounding_box(css(".crabs")), tab.bounding_box(crab_named(name)))
  (marker.x + marker.width / 2.0 - picture.x, marker.y + marker.height / 2.0 - picture.y)
}

// The tests work out places from the crabs' buttons, and not by the page's own layout. A button is
// 0.86 of the spacing wide, and its crab's shell is 0.09 of the spacing below its middle.
pub fn spacing_by(marker: BoundingBox) -> F64 { marker.width / 0.86 }

// Where a crab's shell is in the window.
pub fn shell_under(marker: BoundingBox) -> (F64, F64) {
  (marker.x + marker.width / 2.0, marker.y + marker.height / 2.0 + 0.09 * spacing_by(marker))
}

// Where it is in the picture.
fn shell_of(tab: BrowserTab, name: Str) -> (F64, F64) {
  picture = tab.bounding_box(css(".crabs"))
  (x, y) = shell_under(tab.bounding_box(crab_named(name)))
  (x - picture.x, y - picture.y)
}

// The point in the picture that's halfway between two shells, where an arrow has its delay.
pub fn midway(tab: BrowserTab, one: Str, other: Str) -> (F64, F64) {
  (from, to) = (shell_of(tab, one), shell_of(tab, other))
  ((from.0 + to.0) / 2.0, (from.1 + to.1) / 2.0)
}

// The color of the glow between a crab's feet, where no claw or bubble goes.
pub fn glow_of(tab: BrowserTab, name: Str) -> TestColor {
  (x, y) = center_of(tab, name)
  tab.color_at(css(".crabs"), x, y + tab.bounding_box(crab_named(name)).height * 0.45)
}

pub fn lit_crabs(tab: BrowserTab) -> List<Text> {
  next_frames()
  tab.texts(css(".marker")).filter(name => glow_of(tab, name).a > 15)
}

// How many pixels there are in each of the traces' units.
pub fn trace_scale(tab: BrowserTab) -> F64 { tab.bounding_box(css(".ribbons")).width / 366.0 }

// The color in a row of the traces. A row is 48 units tall, and its ribbon's middle is 29 down.
pub fn trace_color(tab: BrowserTab, row: Int, ticks_ago: F64, down: F64 = 29.0) -> TestColor {
  scale = trace_scale(tab)
  tab.color_at(css(".ribbons"), (362.0 - 3.0 * ticks_ago) * scale, (48.0 * F64(row) + down) * scale)
}

// Whether a row's ribbon went from yellow to blue exactly this many ticks ago.
pub fn turns_blue(tab: BrowserTab, row: Int, ticks_ago: Int) -> Bool {
  trace_color(tab, row, F64(ticks_ago) + 0.5) == TestColor { r: 255, g: 214, b: 70, a: 255 }
    and trace_color(tab, row, F64(ticks_ago) - 0.5) == TestColor { r: 70, g: 175, b: 255, a: 255 }
}

pub fn accuse(tab: BrowserTab, name: Str) {
  tab.click(crab_named(name))
  tab.click("Accuse {name}")
}

// The color where the head of an arrow from the model to the follower would be. A mistake's arrow
// runs some pixels `aside`, to its right.
pub fn color_between(
  tab: BrowserTab,
  model: Str,
  follower: Str,
  aside: F64 = 0.0,
) -> (Int, Int, Int) {
  (from, to) = (shell_of(tab, model), shell_of(tab, follower))
  spacing = spacing_by(tab.bounding_box(crab_named(follower)))
  (across, down) = (from.0 - to.0, from.1 - to.1)
  back = (0.18 * spacing + 7.0) / across.hypot(down)
  side = aside / across.hypot(down)
  (x, y) = (to.0 + across * back + down * side, to.1 + down * back - across * side)
  color = tab.color_at(css(".crabs"), x, y)
  (color.r, color.g, color.b)
}

// Plays a whole round, as far as the reveal.
pub fn play(tab: BrowserTab, accused: Str, answers: [Str]) {
  accuse(tab, accused)
  answer_all(tab, answers)
}

pub fn answer_all(tab: BrowserTab, answers: [Str]) {
  for index, name in answers {
    if index > 0 { tab.click("Next crab") }
    tab.click(crab_named(name))
  }

  tab.click("Reveal")
}

// The questions are numbered from 1, as on the page.
pub fn answer(tab: BrowserTab, number: Int, model: Str) {
  tab.click(css("[aria-label=Questions] button:nth-child({number})"))
  tab.click(crab_named(model))
}

// Goes to the reveal without answering any question.
pub fn give_up(tab: BrowserTab, accused: Str) {
  accuse(tab, accused)
  skip_questions(tab)
}

pub fn skip_questions(tab: BrowserTab) {
  for button in ["Question 5", "Reveal", "Reveal anyway"] { tab.click(button) }
}

// The color at a point by a crab, in units that make the crab 100 wide.
pub fn color_by(tab: BrowserTab, name: Str, across: F64, down: F64) -> TestColor {
  (x, y) = center_of(tab, name)
  unit = spacing_by(tab.bounding_box(crab_named(name))) / 100.0
  tab.color_at(css(".crabs"), x + across * unit, y + down * unit)
}

pub fn has_lamp(tab: BrowserTab, name: Str) -> Bool {
  color_by(tab, name, 0.0, -58.0) == TestColor { r: 255, g: 251, b: 230, a: 255 }
}

// Its colonies are those that `open_colony` opens.
pub fn open_expedition(address: Str = "/?expedition=7", browser: Str = "tab") -> BrowserTab {
  tab = open_tab(address, browser: browser)
  tab.set_frame_rate(5)
  tab
}

pub fn breathe(tab: BrowserTab, breaths: Int) {
  for _ in 0..breaths { tab.press("f") }
}

// Where an expedition has got to, the breaths that are left, and the last tick on the slider.
pub fn expect_air(tab: BrowserTab, colony: Str, breaths: Int, last_tick: Int, number: Int = 7) {
  expect tab.texts(css(".where")) == ["Expedition {number}, {colony}"]
  expect tab.texts(css(".breaths")) == ["{breaths.with_noun("breath", "breaths")} left"]
  expect tab.count(css(".gauge .spent")) == 30 - breaths
  expect tab.attribute("Tick", "max") == "{last_tick}"
}

// Whether the tab has an ordinary round, before its accusation.
pub fn is_ordinary(tab: BrowserTab) -> Bool {
  tab.is_visible("Who started it?") and tab.count(css(".air")) == 0
}
