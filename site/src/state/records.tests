// The best scores, when the browser's storage is full at a reveal.
import test_tabs { BrowserTab, css }
import ../views/helpers { breathe, expect_air, give_up, open_expedition, open_paused }

with test_tabs

fn bests(tab: BrowserTab) -> List<Text> {
  tab.texts(css("header button:has(.best)")).map(text => text.replace(" , best score", ""))
}

// A test's full storage refuses every write, but a real one still takes a reveal, which needs no
// more room than its questions. So this takes back the best alone.
test "a reveal that was kept with no room for its best has that best after a reload" {
  set_time_limit(120s)
  (earlier, best) = each((`{"best":{}}`, "Glow 50"), (`{"best":{"glow":80}}`, "Glow 80"))
  tab = helpers.open_colony()
  tab.store(:local, "records", earlier)
  give_up(tab, "Lint")
  tab.store(:local, "records", earlier, is_heard: false)
  tab.reload()
  expect tab.texts(css(".total")) == ["50 of 100"]
  expect bests(tab) == [best]
  expect bests(open_paused("/?dive=gloom&colony=8")) == [best]
}

test "so has an expedition's reveal that was kept by a later move" {
  set_time_limit(120s)
  tab = open_expedition()
  tab.set_storage_full(true)
  give_up(tab, "Lint")
  tab.set_storage_full(false)
  tab.click("Go on")
  breathe(tab, 1)
  tab.reload()
  expect_air(tab, "Gloom", 29, 20)
  expect bests(tab) == ["Glow 50"]
}
