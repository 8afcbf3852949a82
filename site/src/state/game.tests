// What becomes of a round at a reload, in a second tab, and on a later visit.
import test_tabs { BrowserTab, css }
import ../views/helpers { crab_named, give_up, open_colony }

with test_tabs

fn expect_dunes_reveal(tab: BrowserTab) {
  expect tab.texts(css(".total")) == ["2 of 100"]
  expect tab.has_text(css(".verdict"), "You accused Dune, who is 7 links from the leader")
  expect tab.has_text(css(".lag"), "Dune is 59 ticks behind Lint, over 7 links.")
  expect tab.texts(css(".best")) == [", best score 2"]
}

test "a revealed colony opens at its reveal, but only in the browser that revealed it" {
  set_time_limit(120s)
  tab = open_colony()
  give_up(tab, "Dune")
  tab.reload()
  expect_dunes_reveal(tab)
  expect open_colony(browser: "friend").is_visible("Who started it?")
}

test "a second tab on the colony follows the first to its reveal" {
  set_time_limit(120s)
  (first, second) = (open_colony(), open_colony())
  second.click(crab_named("Lint"))
  give_up(first, "Dune")
  expect not second.is_visible("Accuse Lint")
  for tab in [first, second] { expect_dunes_reveal(tab) }
}
