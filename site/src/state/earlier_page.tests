// What an earlier page kept, whose Gloom and Abyss were other puzzles from 20270110 up.
import test_tabs { BrowserTab, css }
import ../rules/samples { accusation, expedition_after }
import ../views/helpers { breathe, expect_air }

with test_tabs

fn left_by_earlier_page(key: Str, text: Str) -> BrowserTab {
  tab = test_tabs.open_blank_tab()
  tab.set_frame_rate(5)
  tab.store(:local, key, text)
  tab.store(:local, "latest", key)
  tab
}

test "its round reopens just when that colony is still the same puzzle" {
  set_time_limit(120s)
  (dive, number, is_same) = each(
    ("glow", 20_270_110, true),
    ("glow", 4_294_967_295, true),
    ("gloom", 20_270_109, true),
    ("abyss", 20_270_109, true),
    ("gloom", 20_270_110, false),
    ("abyss", 20_270_110, false),
    ("abyss", 4_294_967_295, false),
  )
  tab = left_by_earlier_page("round/{dive}/{number}", accusation)
  for address in ["/", "/?dive={dive}&colony={number}"] {
    tab.visit(address)
    expect tab.texts(css(".step")) == [if is_same { "Step 2 of 3" } else { "Step 1 of 3" }]
  }

  tab.visit("/?expedition={number}")
  expect tab.is_visible("30 breaths left") == not is_same
}

test "its perfect round in Glow 20270110 still scores 100" {
  set_time_limit(120s)
  tab = left_by_earlier_page(
    "round/glow/20270110",
    `{"lamps":[],"accused":0,"answers":[0,4,5,5,11],"is_revealed":true}`,
  )
  tab.visit("/?dive=glow&colony=20270110")
  expect tab.is_visible("Fern started it!") and tab.texts(css(".total")) == ["100 of 100"]

  fresh = helpers.open_paused("/?dive=glow&colony=20270110", browser: "other")
  helpers.play(fresh, "Fern", ["Fern", "Basil", "Silt", "Silt", "Hank"])
  expect fresh.texts(css(".total")) == ["100 of 100"]
}

test "its Expedition 20270109 is still finished" {
  set_time_limit(120s)
  tab = left_by_earlier_page("expedition/20270109", expedition_after(3))
  tab.visit("/?expedition=20270109")
  expect tab.texts(css(".score")) == ["210 points"]
}

test "its Expedition 20270110 opens unplayed, and the best scores stay" {
  set_time_limit(120s)
  tab = left_by_earlier_page("expedition/20270110", expedition_after(3))
  tab.store(:local, "records", `{"best":{"glow":50,"gloom":50,"abyss":50,"expedition":210}}`)
  tab.visit("/?expedition=20270110")
  expect_air(tab, "Glow", 30, 10, number: 20_270_110)
  expect tab.texts(css(".best")) == [50, 50, 50, 210].map(best => ", best score {best}")
  breathe(tab, 1)
  tab.reload()
  expect_air(tab, "Glow", 29, 20, number: 20_270_110)
  tab.visit("/")
  expect_air(tab, "Glow", 29, 20, number: 20_270_110)
}

test "if it's still open in a tab, neither page takes the other's moves in a changed colony" {
  set_time_limit(120s)
  (address, earlier_key, earlier_moves) = each(
    ("/?dive=gloom&colony=20270110", "round/gloom/20270110", Text(accusation)),
    ("/?expedition=20270110", "expedition/20270110", expedition_after(3)),
  )
  tab = helpers.open_expedition(address)
  accused = tab.texts(css(".marker"))[0]
  helpers.accuse(tab, accused)
  expect tab.stored(:local, earlier_key) is none
  tab.store(:local, earlier_key, earlier_moves)
  expect tab.texts(css(".marker:has(.accused)")) == [accused]
  tab.visit("/")
  expect tab.texts(css(".marker:has(.accused)")) == [accused]
  tab.store(:local, "latest", earlier_key)
  tab.visit("/")
  expect tab.is_visible("Who started it?")
}
