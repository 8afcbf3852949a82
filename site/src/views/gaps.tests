// The gaps under the neighbors' names in the traces.
import test_tabs { BrowserTab, css, wait }
import ./helpers { accuse, breathe, crab_named, open_colony, open_expedition }

with test_tabs

// The top row comes first, and the others in any order.
fn expect_rows(tab: BrowserTab, top: Str, others: List<Text>) {
  rows = tab.texts(css(".trace"))
  expect rows[0] == top and rows[1..].sorted() == others.sorted()
}

fn light(tab: BrowserTab, name: Str, lamps_left: Int) {
  tab.click(crab_named(name))
  tab.click("Put a lamp here ({lamps_left} left)")
}

const around_olaf: List<Text> = [
  "Lint 7 ahead", "Wisp 9 behind", "Tuft 11 behind", "Kiwa 16 behind", "Una 16 behind",
]

test "each neighbor has its gap, which is the same at every tick and from the other side" {
  set_time_limit(120s)
  tab = open_colony()
  tab.click(crab_named("Olaf"))
  for tick in [0, 250, 599] {
    tab.type("Tick", "{tick}")
    expect_rows(tab, "Olaf", around_olaf)
  }

  tab.click("Play")
  for _ in 0..20 {
    wait(400ms)
    expect_rows(tab, "Olaf", around_olaf)
  }

  tab.click(crab_named("Lint"))
  expect_rows(tab, "Lint", ["Olaf 7 behind", "Fern 9 behind", "Tuft 18 behind"])
}

test "crabs that change together are in step, a gap is heard with its name, and nothing is kept" {
  tab = open_colony()
  tab.click(crab_named("Una"))
  expect_rows(tab, "Una", [
    "Olaf 16 ahead", "Wisp 7 ahead", "Kiwa in step", "Suki 1 behind", "Echo 5 behind",
    "Vera 9 behind",
  ])
  expect tab.name_of(css(".trace", showing: "Kiwa")) == "Kiwa in step"
  expect tab.stored_keys(:local).is_empty()
}

test "the questions have gaps, which look alike for a model and another, and the reveal has none" {
  set_time_limit(120s)
  tab = open_colony()
  accuse(tab, "Lint")
  tab.click("Question 3")
  expect_rows(tab, "Zed", ["Otto 8 ahead", "Rita 6 ahead", "Ida 8 behind"])
  (ottos, ritas) = (css(".gap", text: "8 ahead"), css(".gap", text: "6 ahead"))
  for name in ["class", "style"] {
    expect tab.attribute(ottos, name) == tab.attribute(ritas, name)
  }

  tab.click("Question 1")
  helpers.answer_all(tab, ["Lint", "Fern", "Rita", "Kiwa", "Echo"])
  expect tab.texts(css(".total")) == ["100 of 100"]
  tab.click(crab_named("Kiwa"))
  expect tab.texts(css(".trace")) == ["Lint", "Fern 9 ticks", "Tuft 9 ticks", "Kiwa 5 ticks"]
}

test "a gap needs both crabs to be lit, as they all are for the questions" {
  set_time_limit(120s)
  tab = open_colony(dive: "gloom")
  tab.click(crab_named("Basil"))
  expect tab.count(css(".trace")) == 7 and tab.count(css(".gap")) == 0
  light(tab, "Coco", 3)
  tab.click(crab_named("Basil"))
  expect_rows(tab, "Basil", [
    "Rita 4 behind", "Dot 5 behind", "Coco 6 behind", "Una in the dark", "Edie in the dark",
    "Sid in the dark",
  ])
  tab.click(crab_named("Una"))
  rows = tab.texts(css(".trace"))
  expect rows.has("Basil") and rows.has("Rita") and tab.count(css(".gap")) == 0
  accuse(tab, "Brine")
  expect_rows(tab, "Sid", [
    "Nori 7 ahead", "Fern 5 ahead", "Edie 2 ahead", "Echo 3 behind", "Una 4 behind",
    "Basil 5 behind",
  ])
}

test "a kept lamp still gives its gaps after a reload" {
  set_time_limit(120s)
  tab = open_colony(dive: "abyss")
  light(tab, "Moss", 1)
  expect_rows(tab, "Moss", [
    "Una 13 ahead", "Fuzz 8 ahead", "Olaf 6 ahead", "Quin 3 ahead", "Puff 1 ahead", "Ned 1 ahead",
  ])
  tab.reload()
  tab.click(crab_named("Ned"))
  expect_rows(tab, "Ned", [
    "Olaf 5 ahead", "Puff in step", "Moss 1 behind", "Pip in the dark", "Taro in the dark",
    "Nori in the dark",
  ])
}

// The ribbons and rings are clipped 62 units from the left, of the canvas's 366.
test "a gap is on one line under its name, and clear of the ribbons" {
  set_time_limit(120s)
  (width, height) = each((390, 844), (1280, 800), (900, 500))
  tab = open_colony(dive: "gloom")
  tab.resize(width, height)
  light(tab, "Iggy", 3)
  expect_rows(tab, "Iggy", [
    "Silt 6 ahead", "Gus 4 behind", "Fig 11 behind", "Moss 17 behind", "Cleo 28 behind",
  ])

  canvas = tab.bounding_box(css(".ribbons"))
  (rows, names) = (tab.bounding_boxes(css(".trace")), tab.bounding_boxes(css(".trace strong")))
  for index, box in tab.bounding_boxes(css(".gap")) {
    (row, name) = (rows[index + 1], names[index + 1])
    expect box.x == name.x and box.x + box.width <= canvas.x + canvas.width * 62.0 / 366.0 - 2.0
    expect box.y >= name.y + name.height and box.y + box.height <= row.y + row.height
    expect 12.0 <= box.height <= 14.0
  }
}

// Lint turns blue at tick 597, Olaf at 4, Wisp at 13, Tuft at 15, and Kiwa and Una at 20. Lint's
// next change is at 46, and Olaf's at 53.
test "in an expedition, a gap waits until both crabs' change is on film" {
  set_time_limit(120s)
  tab = open_expedition()
  tab.click(crab_named("Olaf"))
  for tick in [0, 10] {
    tab.type("Tick", "{tick}")
    expect_rows(tab, "Olaf", ["Lint", "Wisp", "Tuft", "Kiwa", "Una"])
  }

  breathe(tab, 1)
  for tick in [0, 12, 20] {
    tab.type("Tick", "{tick}")
    expect_rows(tab, "Olaf", ["Lint"] + around_olaf[1..])
  }

  breathe(tab, 3)
  expect_rows(tab, "Olaf", ["Lint"] + around_olaf[1..])
  breathe(tab, 1)
  expect_rows(tab, "Olaf", around_olaf)
}

// Fern turns blue at tick 6, Otto at 11, Rita at 13 and Tuft at 15.
test "an expedition's questions have only the gaps that are on film" {
  set_time_limit(120s)
  tab = open_expedition()
  accuse(tab, "Lint")
  expect_rows(tab, "Fern", ["Lint", "Otto", "Rita", "Tuft"])
  breathe(tab, 1)
  expect_rows(tab, "Fern", ["Lint", "Otto 5 behind", "Rita 7 behind", "Tuft 9 behind"])
}

test "the help explains gaps, and that they're in ticks" {
  tab = open_colony()
  tab.click("How to play")
  for words in ["counts the ticks", "7 ahead", "11 behind", "in step", "on film"] {
    expect tab.has_text(css(".gaps"), words)
  }
}
