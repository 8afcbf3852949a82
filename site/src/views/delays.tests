// The delays that the reveal paints, read back from the canvases' pixels.
import test_tabs { BoundingBox, BrowserTab, css, wait }
import ../rules/dive { Dive }
import ../rules/puzzle { Puzzle }
import ./digits
import ./helpers { crab_named, give_up, midway, next_frames, open_colony }

with test_tabs

// Each model, follower and delay in the tree that helpers.tests draws.
const glow_links: List<(Text, Text, Int)> = [
  ("Lint", "Fern", 9), ("Fern", "Rita", 7), ("Rita", "Zed", 6), ("Zed", "Ida", 8),
  ("Fern", "Otto", 5), ("Fern", "Tuft", 9), ("Tuft", "Kiwa", 5), ("Kiwa", "Clem", 5),
  ("Kiwa", "Echo", 5), ("Echo", "Ned", 5), ("Ned", "Iggy", 7), ("Ned", "Dot", 6),
  ("Dot", "Pip", 8), ("Dot", "Flo", 8), ("Lint", "Olaf", 7), ("Olaf", "Wisp", 9),
  ("Wisp", "Una", 7), ("Una", "Vera", 9), ("Vera", "Silt", 9), ("Silt", "Fuzz", 9),
  ("Fuzz", "Dune", 9), ("Wisp", "Suki", 8), ("Suki", "Cleo", 5),
]

// The screen is a sharp one, on which the digits have enough pixels to be told apart.
fn revealed(dive: Str = "glow", accused: Str = "Kiwa") -> BrowserTab {
  tab = open_colony(dive: dive, tick: 280)
  tab.resize(1600, 1000, pixel_ratio: 2.0)
  give_up(tab, accused)
  wait(3s)
  tab
}

// How many pixels there are in each of the picture's units.
fn unit(tab: BrowserTab) -> F64 { tab.bounding_box(css(".crabs")).width / 1000.0 }

fn on_arrow(tab: BrowserTab, model: Str, follower: Str) -> Text {
  (x, y) = midway(tab, model, follower)
  digits.read_text(
    tab,
    css(".stage > canvas:last-of-type"),
    x,
    y,
    13.0 * unit(tab),
    0.7,
    color => color.a == 255 and color.g < 90,
  )
}

test "each arrow is painted with its link's delay, on the seafloor and in the family tree" {
  set_time_limit(240s)
  tab = revealed()
  tab.click(each("Seafloor", "Family tree"))
  wait(2s)
  expect glow_links.map(link => on_arrow(tab, link.0, link.1)) == glow_links.map(link => "{link.2}")
}

fn links_in(dive: Dive) -> List<(Text, Text)> {
  shown = Puzzle(dive, 7)
  shown.colony.in_reading_order().filter_map(crab => {
    some((shown.names[try shown.colony.model_of(crab)], shown.names[crab]))
  })
}

// Every name counts, since each one shows when its crab is picked.
test "in a desktop's window, the names and flags are clear of the arrows' delays" {
  set_time_limit(240s)
  dive = each(Dive.all)
  tab = revealed(dive: dive.name, accused: "Zed")
  tab.resize(1280, 800)
  tab.click(each("Seafloor", "Family tree"))
  wait(2s)
  picture = tab.bounding_box(css(".crabs"))
  covers = tab.bounding_boxes(css(".flag, .marker .name"))
  expect covers.size == dive.crab_count + 2
  (width, height) = (8.0 * unit(tab), 10.0 * unit(tab))
  hidden = links_in(dive).filter(link => {
    (x, y) = midway(tab, link.0, link.1)
    digit = BoundingBox {
      x: picture.x + x - width / 2.0,
      y: picture.y + y - height / 2.0,
      width,
      height,
    }

    covers.any(cover => cover.overlaps(digit))
  })

  expect hidden == []
}

// The picture's parts are stacked in the page's order, and `on_arrow` reads its last canvas.
test "the delays are in front of all else in the picture, so nothing can hide one at any size" {
  tab = revealed()
  expect tab.count(css(".stage > canvas:last-child")) == 1
}

const marker_styles: Str = embed "markers.css"
const stage_styles: Str = embed "stage.css"
const control_styles: Str = embed "tree_controls.css"

// The script in_sight.py checks the result in screenshots, whatever style has caused it.
test "none of the picture's styles brings anything forward, out of the page's order" {
  for sheet in [marker_styles, stage_styles, control_styles] {
    expect sheet.lines().filter(line => line.replace("z-index: -", "").contains("z-index")) == []
  }
}

// The label beside the change of rhythm that a row had this many ticks ago.
fn on_trace(tab: BrowserTab, row: Int, ticks_ago: Int) -> Text {
  scale = helpers.trace_scale(tab)
  (x, y) = ((375.0 - 3.0 * F64(ticks_ago)) * scale, (48.0 * F64(row) + 7.0) * scale)
  digits.read_text(tab, css(".ribbons"), x, y, 11.0 * scale, 2.0, color => color.a > 150)
}

// `changes` has how many ticks ago each row changed its rhythm, from the top row down.
fn on_traces(tab: BrowserTab, changes: [Int]) -> List<Text> {
  next_frames()
  List.filled_by(changes.size, row => on_trace(tab, row, changes[row]))
}

test "each change in a follower's trace is painted with its own delay, and none in the leader's" {
  set_time_limit(240s)
  tab = revealed()
  tab.click(crab_named("Ida"))
  expect on_traces(tab, [93, 84, 77, 71, 63]) == ["", "+9", "+7", "+6", "+8"]
  expect on_traces(tab, [37, 28, 21, 15]) == ["", "+9", "+7", "+6"]
  tab.click(crab_named("Lint"))
  expect on_traces(tab, [37, 28, 30]) == ["", "+9", "+7"]
}

test "the traces' digits go when the delays are taken out, and come back with them" {
  set_time_limit(240s)
  tab = revealed()
  tab.click("Take out the delays")
  wait(2s)
  expect on_trace(tab, 3, 37) == "" and on_trace(tab, 3, 14) == ""
  tab.click("Take out the delays")
  wait(2s)
  expect on_traces(tab, [37, 28, 19, 14]) == ["", "+9", "+9", "+5"]
}

// In Abyss, one chain is Dot ─ Gus 4 ─ Rex 5 ─ Lulu 2 ─ Basil 3, and Dot changes at tick 232.
test "the shorter delays of the deepest dive are painted too" {
  set_time_limit(240s)
  tab = revealed(dive: "abyss")
  tab.click(crab_named("Basil"))
  expect on_traces(tab, [48, 44, 39, 37, 34]) == ["", "+4", "+5", "+2", "+3"]
  chain = ["Dot", "Gus", "Rex", "Lulu", "Basil"]
  expect List.filled_by(4, i => on_arrow(tab, chain[i], chain[i + 1])) == ["4", "5", "2", "3"]
}
