import test_tabs { BrowserTab, TestColor, css, wait }
import ./helpers { center_of, color_between, crab_named, glow_of, next_frames, open_colony, play }

with test_tabs

const amber = (255, 171, 94)
const gray = (169, 198, 217)
const red = (255, 93, 108)

fn blue_crabs(tab: BrowserTab) -> List<Text> {
  next_frames()
  tab.texts(css(".marker")).filter(name => {
    color = glow_of(tab, name)
    color.b > color.r
  })
}

test "a new color starts at the leader, and reaches each crab after its delays" {
  set_time_limit(120s)
  tab = open_colony(tick: 242)
  expect blue_crabs(tab) == []
  tab.click("Forward a tick")
  expect blue_crabs(tab) == ["Lint"]
  tab.type("Tick", "259")
  expect blue_crabs(tab) == ["Rita", "Otto", "Fern", "Lint", "Olaf", "Wisp"]
}

// Whether there's a solid claw high up on one side of a crab.
fn is_raised(tab: BrowserTab, name: Str, side: F64) -> Bool {
  (x, y) = center_of(tab, name)
  [14.0, 20.0, 26.0, 32.0].any(out => tab.color_at(css(".crabs"), x + side * out, y - 22.0).a > 200)
}

test "the leader has changed claws while a far follower still waves the other" {
  tab = open_colony(tick: 395)
  next_frames()
  expect is_raised(tab, "Lint", 1.0) and not is_raised(tab, "Lint", -1.0)
  expect is_raised(tab, "Suki", -1.0) and not is_raised(tab, "Suki", 1.0)
}

test "picking a crab names it and its neighbors" {
  tab = open_colony()
  tab.click(crab_named("Pip"))
  tab.click(crab_named("Zed"))
  expect tab.texts(css(".marker[aria-pressed=true]")) == ["Zed"]
  expect tab.texts(css(".marker.named")) == ["Zed", "Ida", "Rita", "Otto"]
}

test "a lamp lights a crab and its neighbors, and there are only three" {
  set_time_limit(120s)
  tab = open_colony(dive: "gloom")
  tab.click(crab_named("Coco"))
  tab.click("Put a lamp here (3 left)")
  expect tab.is_disabled("Put a lamp here (2 left)")
  expect helpers.lit_crabs(tab) == ["Coco", "Rita", "Dot", "Basil"]

  tab.click(crab_named("Pip"))
  tab.click("Put a lamp here (2 left)")
  tab.click(crab_named("Gus"))
  tab.click("Put a lamp here (1 left)")
  tab.click(crab_named("Vera"))
  expect tab.is_disabled("Put a lamp here (0 left)")
}

// From 0 to 255, as the point would look against black.
fn brightness(color: TestColor) -> Int { (color.r + color.g + color.b) * color.a / 765 }

fn shell_brightness(tab: BrowserTab, name: Str) -> Int {
  brightness(helpers.color_by(tab, name, 0.0, 1.0))
}

test "a lamp is drawn by its crab, and the crabs that it lights are plainly the brightest" {
  set_time_limit(120s)
  (width, height) = each((390, 844), (1280, 800))
  tab = open_colony(dive: "gloom")
  tab.resize(width, height)
  tab.click(crab_named("Coco"))
  expect not helpers.has_lamp(tab, "Coco")
  tab.press("l")
  next_frames()
  names = tab.texts(css(".marker"))
  expect names.filter(name => helpers.has_lamp(tab, name)) == ["Coco"]
  expect names.filter(name => shell_brightness(tab, name) > 110) == ["Coco", "Rita", "Dot", "Basil"]
  for name in ["Coco", "Rita", "Dot", "Basil"] { expect shell_brightness(tab, name) > 190 }
}

test "a dark crab's claws and bubbles stand out, and the accusation ends the dark" {
  set_time_limit(120s)
  tab = open_colony(dive: "gloom")
  tab.resize(1280, 800, pixel_ratio: 2.0)
  next_frames()

  // At tick 0, Rex has both claws up, and Juno has a new bubble.
  claw = List.filled_by(12, step => helpers.color_by(tab, "Rex", 20.0 + F64(step), -34.0))
  bubble = List.filled_by(40, step => helpers.color_by(tab, "Juno", 0.0, -10.0 - F64(step) / 2.0))
  expect claw.any(color => brightness(color) > 150) and bubble.any(color => brightness(color) > 150)
  expect shell_brightness(tab, "Rex") < 110
  helpers.give_up(tab, "Coco")
  next_frames()
  expect shell_brightness(tab, "Pip") > 190
}

test "the reveal draws the tree, the chain to the accused and the wrong guesses" {
  tab = open_colony()
  expect color_between(tab, "Wisp", "Suki") != gray and tab.count(css(".crown")) == 0
  play(tab, "Tuft", ["Lint", "Rita", "Rita", "Kiwa", "Echo"])
  wait(3s)
  expect tab.texts(css(".marker:has(.crown)")) == ["Lint"]
  expect color_between(tab, "Lint", "Fern") == amber and color_between(tab, "Fern", "Tuft") == amber
  expect color_between(tab, "Wisp", "Suki") == gray and color_between(tab, "Fuzz", "Dune") == gray
  expect color_between(tab, "Rita", "Otto", aside: 9.0) == red
  expect color_between(tab, "Fern", "Otto") == gray
  expect color_between(tab, "Lint", "Tuft") != amber and color_between(tab, "Lint", "Tuft") != gray

  tab.click(crab_named("Cleo"))
  expect color_between(tab, "Wisp", "Suki") == amber and color_between(tab, "Fern", "Tuft") == gray
}

// Whether any red shows around the point halfway between two crabs' shells.
fn has_red_between(tab: BrowserTab, one: Str, other: Str) -> Bool {
  (x, y) = helpers.midway(tab, one, other)
  for across in -12..=12 {
    for down in -12..=12 by 2 {
      color = tab.color_at(css(".crabs"), x + F64(across), y + F64(down))
      if color.a > 200 and color.r > 200 and color.g < 100 { return true }
    }
  }

  false
}

test "a wrong guess shows even if the real link runs the other way between the same two crabs" {
  set_time_limit(120s)
  tab = open_colony()
  play(tab, "Lint", ["Rita", "Fern", "Rita", "Kiwa", "Echo"])
  tab.click(each("Seafloor", "Family tree"))
  wait(3s)
  expect has_red_between(tab, "Rita", "Fern")
  expect not has_red_between(tab, "Kiwa", "Clem")
}
