import test_tabs { css }
import ./helpers { accuse, give_up, open_colony, play }

with test_tabs

// This is README.md's example.
test "a perfect round scores 100" {
  tab = open_colony()
  play(tab, "Lint", ["Lint", "Fern", "Rita", "Kiwa", "Echo"])
  expect tab.texts(css("h2")) == ["Lint started it!"]
  expect tab.texts(css(".total")) == ["100 of 100"]
  expect tab.texts(css(".verdict"))
    == ["You found the leader, for 50 points. You got 5 of 5 links right, for 50 points."]
}

test "a crab that sits beside the leader, but is two links from it, earns 20" {
  tab = open_colony()
  play(tab, "Tuft", ["Lint", "Rita", "Rita", "Tuft", "Echo"])
  expect tab.texts(css(".total")) == ["50 of 100"]
  expect tab.has_text(css(".verdict"), "Tuft, who is 2 links from the leader, for 20 points.")
  expect tab.has_text(css(".verdict"), "You got 3 of 5 links right, for 30 points.")
  tab.click("Points")
  expect tab.texts(css(".ladder strong")) == ["50", "30", "20", "10", "5", "2"]
  expect tab.texts(css(".ladder [aria-current=true]")) == ["20 2 links"]
  expect tab.texts(css("tbody tr")) == [
    "Fern Lint Lint 10", "Otto Rita Fern 0", "Zed Rita Rita 10", "Clem Tuft Kiwa 0",
    "Ned Echo Echo 10",
  ]
}

test "the worst guess still earns something, and skipped questions earn nothing" {
  tab = open_colony()
  give_up(tab, "Dune")
  expect tab.texts(css(".total")) == ["2 of 100"]
  tab.click("Points")
  expect tab.texts(css(".ladder [aria-current=true]")) == ["2 5 or more"]
  expect tab.count(css("tbody tr"), showing: "no guess") == 5
}

test "the next round starts afresh" {
  tab = open_colony()
  play(tab, "Lint", ["Lint", "Fern", "Rita", "Kiwa", "Echo"])
  tab.click("Dive deeper")
  expect tab.count(css(".marker")) == 36 and tab.count(css(".flag")) == 0
  expect tab.is_visible("Pick the crab that changes first") and tab.is_visible("Pause")
  expect tab.address() == "/?dive=gloom"
  accuse(tab, tab.texts(css(".marker"))[0])
  expect tab.attribute("Question 1", "aria-pressed") == "true"
}

test "there's no dive below Abyss, and Play again deals another Abyss" {
  set_time_limit(120s)
  tab = open_colony(dive: "abyss")
  give_up(tab, "Dot")
  expect not tab.is_visible("Dive deeper")
  tab.click("Play again")
  expect tab.count(css(".marker")) == 48 and tab.texts(css("h2")) == ["Who started it?"]
  expect tab.address() == "/?dive=abyss"
}

test "a copied link gives a friend the same colony, with nothing revealed" {
  set_time_limit(120s)
  tab = open_colony()
  tab.click("Gloom")
  tab.click("Pause")
  names = tab.texts(css(".marker"))
  give_up(tab, names[0])
  tab.click("Copy a link to this colony")
  (_, some(query)) = (tab.copied() else "").cut('?') else panic("no link was copied")
  friend = test_tabs.open_tab("/?{query}", browser: "friend")
  expect friend.texts(css(".marker")) == names and friend.is_visible("Who started it?")
}

test "an expedition's reveal copies the expedition's link, and an ordinary one the colony's" {
  set_time_limit(120s)
  tab = helpers.open_expedition()
  helpers.breathe(tab, 2)
  give_up(tab, "Dune")
  expect not tab.is_visible("Copy a link to this colony")
  tab.click("Copy a link to this expedition")
  expect tab.is_visible("Link copied. A friend will get this very expedition.")
  (_, some(query)) = (tab.copied() else "").cut('?') else panic("no link was copied")
  expect query == "expedition=7"
  helpers.expect_air(helpers.open_expedition("/?{query}", browser: "friend"), "Glow", 30, 10)

  ordinary = open_colony(browser: "third")
  give_up(ordinary, "Dune")
  ordinary.click("Copy a link to this colony")
  expect ordinary.is_visible("Link copied. A friend will get this very colony.")
  expect (ordinary.copied() else "").ends_with("/?dive=glow&colony=7")
}
