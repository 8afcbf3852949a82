// Whole expeditions, from the first colony to the summary.
import test_tabs { BrowserTab, css, wait }
import ../rules/puzzle { Puzzle }
import ./helpers { answer_all, breathe, crab_named, expect_air, give_up, open_expedition, play }

with test_tabs

fn go_on(tab: BrowserTab, total: Int) {
  expect tab.texts(css(".total")) == ["{total} of 100"]
  expect not tab.is_visible("Play again") and not tab.is_visible("Dive deeper")
  tab.click("Go on")
}

fn expect_286(tab: BrowserTab) {
  expect tab.texts(css("tbody tr")) == ["Glow 4 100", "Gloom 8 70", "Abyss 10 100"]
  expect tab.texts(css(".bonus")) == ["8 breaths left, for 16 points more."]
  expect tab.texts(css(".score")) == ["286 points"]
  expect tab.texts(css("header button:has(.best)")) == [
    "Glow , best score 100",
    "Gloom , best score 70",
    "Abyss , best score 100",
    "Expedition , best score 286",
  ]
}

test "the score is the three totals and 2 for each breath left, and can be copied" {
  set_time_limit(240s)
  tab = open_expedition()
  breathe(tab, 4)
  play(tab, "Lint", ["Lint", "Fern", "Rita", "Kiwa", "Echo"])
  go_on(tab, 100)
  breathe(tab, 6)
  helpers.accuse(tab, "Nori")
  breathe(tab, 2)
  answer_all(tab, ["Nori", "Fig", "Moss", "Kit", "Opal"])
  go_on(tab, 70)
  breathe(tab, 10)
  expect tab.count(css(".best")) == 2
  play(tab, "Dot", ["Gus", "Fig", "Fuzz", "Alvin", "Zed"])
  expect tab.count(css(".best")) == 4
  go_on(tab, 100)
  expect_286(tab)

  tab.click("Copy my result")
  copied = tab.copied() else panic("nothing was copied")
  expect copied.starts_with("I scored 286 on Expedition 7 of Which Crab Started It. http")
  expect copied.ends_with("/?expedition=7")
  expect not Puzzle(:abyss, 7).names.any(name => copied.contains(name))
  tab.reload()
  expect_286(tab)
  tab.visit("/?dive=glow&colony=7")
  tab.click("Family tree")
  for total in [100, 70, 100] { go_on(tab, total) }
  expect_286(tab)
  tab.visit("/")
  expect helpers.is_ordinary(tab)
}

test "an expedition can be finished with no air, and another begins with a full tank" {
  set_time_limit(240s)
  tab = open_expedition()
  breathe(tab, 31)
  expect_air(tab, "Glow", 0, 310)
  expect tab.is_disabled("Film a second more")
  give_up(tab, "Dune")
  expect_air(tab, "Glow", 0, 599)
  go_on(tab, 2)
  expect_air(tab, "Gloom", 0, 10)
  tab.click(crab_named("Brine"))
  expect tab.is_enabled("Put a lamp here (3 left)")
  give_up(tab, "Brine")
  go_on(tab, 50)
  give_up(tab, "Zed")
  go_on(tab, 2)
  expect tab.texts(css("tbody tr")) == ["Glow 30 2", "Gloom 0 50", "Abyss 0 2"]
  expect tab.texts(css(".score")) == ["54 points"]

  tab.click("Another expedition")
  number = tab.address().strip_prefix("/?expedition=")?.to_int() else panic("it isn't named")
  expect number != 7
  expect_air(tab, "Glow", 30, 10, number: number)
}

test "the next colony begins paused at tick 0 and in view, with nothing left of the reveal" {
  set_time_limit(120s)
  tab = open_expedition()
  tab.resize(390, 844)
  give_up(tab, "Dune")
  tab.type("Tick", "400")
  for button in ["Family tree", "Take out the delays", "Play"] { tab.click(button) }
  wait(2s)
  go_on(tab, 2)
  wait(1s)
  expect tab.is_visible("Play") and tab.value("Tick") == "0" and tab.count(css(".flag")) == 0
  expect tab.bounding_box(css(".crabs")).y >= -1.0
  expect tab.texts(css(".marker")).all(name => helpers.color_by(tab, name, 0.0, 6.0).a == 255)
}

test "Expedition 20270109 has the answers that it always had, and leads on to a mended one" {
  set_time_limit(240s)
  tab = open_expedition("/?expedition=20270109")
  play(tab, "Pip", ["Pip", "Pip", "Sid", "Moss", "Edie"])
  go_on(tab, 100)
  play(tab, "Olaf", ["Olaf", "Moss", "Echo", "Brine", "Edie"])
  go_on(tab, 100)
  play(tab, "Cleo", ["Cleo", "Ida", "Vera", "Echo", "Alvin"])
  go_on(tab, 100)
  expect tab.texts(css(".score")) == ["360 points"]
  tab.click("Another expedition")
  expect tab.address().strip_prefix("/?expedition=")?.to_int() is some(number)
    and number >= 100_000_000
}

test "Expedition 20270110 is played, reloaded and kept under its mended key" {
  set_time_limit(240s)
  tab = open_expedition("/?expedition=20270110")
  breathe(tab, 10)
  play(tab, "Fern", ["Fern", "Basil", "Silt", "Silt", "Hank"])
  go_on(tab, 100)
  breathe(tab, 10)
  play(tab, "Quin", ["Rita", "Taro", "Alvin", "Cleo", "Juno"])
  go_on(tab, 100)
  breathe(tab, 9)
  play(tab, "Tuft", ["Coco", "Dot", "Mo", "Quin", "Rex"])
  go_on(tab, 100)
  tab.reload()
  expect tab.texts(css("tbody tr")) == ["Glow 10 100", "Gloom 10 100", "Abyss 9 100"]
  expect tab.texts(css(".bonus")) == ["1 breath left, for 2 points more."]
  expect tab.texts(css(".score")) == ["302 points"]
  expect tab.stored_keys(:local).sorted() == ["expedition/20270110/mended", "latest", "records"]
}
