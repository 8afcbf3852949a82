// Where the browser puts the names and flags.
import random
import test_tabs { BoundingBox, BrowserTab, css, wait }
import ../rules/dive { Dive }
import ../rules/puzzle { Puzzle }
import ./helpers { crab_named, give_up, next_frames, open_paused }

with test_tabs

const both_views: List<Text> = ["Seafloor", "Family tree"]

fn revealed(shown: Puzzle, accused: Str, width: Int, height: Int) -> BrowserTab {
  tab = open_paused("/?dive={shown.dive.name}&colony={shown.number}")
  tab.resize(width, height)
  give_up(tab, accused)
  tab
}

fn settle_in(tab: BrowserTab, arrangement: Str) {
  tab.click(arrangement)
  wait(3s)
}

fn shell_point(marker: BoundingBox) -> Point {
  (x, y) = helpers.shell_under(marker)
  Point { x, y }
}

// Whether anything lies on the tip, the middle or the neck of an arrow between two crabs' buttons.
fn is_head_under(
  model: BoundingBox,
  follower: BoundingBox,
  picture: BoundingBox,
  covers: [BoundingBox],
) -> Bool {
  (from, to) = (shell_point(model), shell_point(follower))
  [0.0, 0.006, 0.012].any(share => {
    back = 0.18 * helpers.spacing_by(follower) + share * picture.width
    is_under(to.toward(from, back / from.distance_to(to)), covers)
  })
}

// The shells' middles, and the heads on the picked crab's chain, that a name or a flag lies on.
fn covered(tab: BrowserTab, shown: Puzzle, picked: Str) -> List<Text> {
  (crabs, boxes) = (shown.colony.in_reading_order(), tab.bounding_boxes(css(".marker")))
  var markers = Map<CrabId, BoundingBox>()
  for index, crab in crabs { markers[crab] = boxes[index] }

  picture = tab.bounding_box(css(".crabs"))
  covers = tab.bounding_boxes(css(".named .name, .flag"))
  var found = crabs
    .filter(crab => is_under(shell_point(markers[crab]), covers))
    .map(crab => shown.names[crab])
  chain = shown.colony.chain_to(shown.names.find(picked) else panic("there's no such crab"))
  for i in 1..chain.size {
    if is_head_under(markers[chain[i - 1]], markers[chain[i]], picture, covers) {
      found.push("the arrow to {shown.names[chain[i]]}")
    }
  }

  found
}

fn is_under(point: Point, covers: [BoundingBox]) -> Bool {
  covers.any(
    box => box.x <= point.x <= box.x + box.width and box.y <= point.y <= box.y + box.height
  )
}

test "on a desktop, no name hides Suki in Abyss 758790, or the arrow to Lint in Abyss 4242" {
  set_time_limit(120s)
  (number, accused, arrangement) =
    each((u32(758_790), "Olaf", "Family tree"), (4242, "Lint", "Seafloor"))
  shown = Puzzle(:abyss, number)
  tab = revealed(shown, accused, 1280, 800)
  settle_in(tab, arrangement)
  expect covered(tab, shown, accused) == []
}

test "on a phone, Abyss 7 has every crab in sight, both flags, and its whole chain under Claws" {
  set_time_limit(120s)
  shown = Puzzle(:abyss, 7)
  tab = revealed(shown, "Zed", 390, 844)
  settle_in(tab, each(both_views))
  expect covered(tab, shown, "Zed") == []
  expect tab.texts(css(".marker:has(.crown)")) == ["Dot"]
  expect tab.texts(css(".marker:has(.accused)")) == ["Zed"]
  expect tab.texts(css(".trace strong"))
    == ["Dot", "Gus", "Rex", "Lulu", "Una", "Fuzz", "Quin", "Puff", "Zed"]
}

test "where there's room, the whole chain is named" {
  set_time_limit(120s)
  tab = revealed(Puzzle(:glow, 7), "Kiwa", 1280, 800)
  settle_in(tab, each(both_views))
  expect tab.texts(css(".named")) == ["Fern", "Tuft", "Kiwa", "Lint"]
}

test "no name or flag hides a crab or the picked chain, as the pick, the view and the width change" {
  set_time_limit(240s)
  dive = each(Dive.all)
  var rng = random.stream(each(0..2), Int(dive))
  shown = Puzzle(dive, u32(rng.below(1_000_000)))
  tab = revealed(shown, shown.names[rng.below(dive.crab_count)], 1280, 800)
  for arrangement in both_views {
    settle_in(tab, arrangement)
    for width in [390, rng.between(391, 895), rng.between(896, 2000)] {
      tab.resize(width, 1000)
      picked = shown.names[rng.below(dive.crab_count)]
      tab.click(crab_named(picked))
      next_frames()
      expect covered(tab, shown, picked) == [] and tab.count(css(".flag")) == 2
    }
  }
}

// Otto's name and Fern's flag are both beside this head.
test "during the questions, no name or flag hides the head of a guess" {
  set_time_limit(120s)
  (width, height) = each((390, 844), (1280, 800))
  tab = helpers.open_colony()
  tab.resize(width, height)
  helpers.accuse(tab, "Fern")
  tab.click(crab_named("Fern"))
  for question in ["Question 1, answered", "Question 2"] {
    tab.click(question)
    next_frames()
    picture = tab.bounding_box(css(".crabs"))
    (fern, otto) = (tab.bounding_box(crab_named("Fern")), tab.bounding_box(crab_named("Otto")))
    covers = tab.bounding_boxes(css(".named .name, .marker:has(.flag) .name, .flag"))
    expect tab.texts(css(".named")).has("Otto") and tab.count(css(".flag")) == 1
    expect not is_head_under(fern, otto, picture, covers)
  }
}
