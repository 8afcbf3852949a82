import test_tabs { BrowserTab, css, wait }
import ./helpers { center_of, crab_named, give_up, open_colony, play }

with test_tabs

fn is_in_row(tab: BrowserTab, name: Str, row: Str) -> Bool {
  (label, crab) = (tab.bounding_box(css(".rank", text: row)), tab.bounding_box(crab_named(name)))
  crab.y < label.y and label.y + label.height < crab.y + crab.height
}

test "the crabs walk to the rows of their family tree, and back" {
  tab = open_colony()
  home = center_of(tab, "Dune")
  expect not tab.is_visible("Family tree")
  play(tab, "Kiwa", ["Lint", "Fern", "Rita", "Kiwa", "Echo"])
  tab.click("Family tree")
  wait(2s)
  expect is_in_row(tab, "Lint", "leader") and is_in_row(tab, "Olaf", "1 link")
  expect is_in_row(tab, "Kiwa", "3 links") and is_in_row(tab, "Dune", "7 links")
  tab.click("Seafloor")
  wait(2s)
  expect center_of(tab, "Dune") == home
}

test "a round that starts in the middle of the reveal's animations keeps none of them" {
  set_time_limit(120s)
  tab = open_colony()
  play(tab, "Kiwa", ["Lint", "Fern", "Rita", "Kiwa", "Echo"])
  tab.click("Family tree")
  tab.click("Take out the delays")
  wait(900ms)
  tab.click("Play again")

  // On the seafloor, the first four crabs make the top row.
  boxes = tab.bounding_boxes(css(".marker"))
  for i in 1..4 {
    expect (boxes[i].y - boxes[0].y).abs() < 16.0 and boxes[i].x > boxes[i - 1].x
  }

  tab.click("Pause")
  give_up(tab, tab.texts(css(".marker"))[0])
  expect tab.attribute("Seafloor", "aria-pressed") == "true"
  expect not tab.is_checked("Take out the delays")
}
