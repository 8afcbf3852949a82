// The best scores, across reloads and tabs, and when the browser's storage is full.
import test_tabs { BrowserTab, css }
import ../rules/samples { accusation, expedition_after }
import ../views/helpers {
  accuse, breathe, expect_air, give_up, open_colony, open_expedition, open_paused, play,
}

with test_tabs

fn bests(tab: BrowserTab) -> List<Text> {
  tab.texts(css("header button:has(.best)")).map(text => text.replace(" , best score", ""))
}

test "each dive's best score outlasts a reload and a worse round" {
  set_time_limit(120s)
  tab = open_colony()
  play(tab, "Olaf", ["Lint", "Fern", "Rita", "Kiwa", "Echo"])
  tab.visit("/?dive=glow&colony=8")
  tab.click("Pause")
  give_up(tab, "Suki")
  expect tab.texts(css(".total")) == ["20 of 100"]
  expect tab.count(css(".best")) == 1 and tab.has_text(css("[aria-pressed=true] .best"), "80")
}

test "a worse round that was under way in another tab doesn't replace the best score" {
  set_time_limit(120s)
  (better, worse) = (open_colony(), open_paused("/?dive=glow&colony=8"))
  accuse(worse, "Suki")
  give_up(better, "Olaf")
  helpers.skip_questions(worse)
  expect worse.texts(css(".total")) == ["20 of 100"]
  better.reload()
  for tab in [better, worse] { expect tab.texts(css(".best")) == [", best score 30"] }
}

test "damaged best scores count as none, and the next reveal's is kept" {
  set_time_limit(120s)
  tab = test_tabs.open_blank_tab()
  tab.set_frame_rate(5)
  tab.store(:local, "records", "\{")
  tab.visit("/?dive=glow&colony=7")
  expect tab.is_visible("Who started it?") and bests(tab) == []
  give_up(tab, "Olaf")
  tab.visit("/?dive=gloom&colony=8")
  expect bests(tab) == ["Glow 30"]
}

test "the reveal still comes when the score can't be saved" {
  tab = open_colony()
  tab.set_storage_full(true)
  play(tab, "Olaf", ["Lint", "Fern", "Rita", "Kiwa", "Echo"])
  expect tab.texts(css(".total")) == ["80 of 100"]
}

// A test's full storage refuses every write, but a real one still takes a reveal, which needs no
// more room than its questions. So this takes back the best alone.
test "a reveal that was kept with no room for its best has that best after a reload" {
  set_time_limit(120s)
  (earlier, best) = each((`{"best":{}}`, "Glow 50"), (`{"best":{"glow":80}}`, "Glow 80"))
  tab = open_colony()
  tab.store(:local, "records", earlier)
  give_up(tab, "Lint")
  tab.store(:local, "records", earlier, is_heard: false)
  tab.reload()
  expect tab.texts(css(".total")) == ["50 of 100"]
  expect bests(tab) == [best]
  expect bests(open_paused("/?dive=gloom&colony=8")) == [best]
}

test "so has an expedition's reveal that was kept by a later move" {
  set_time_limit(120s)
  tab = open_expedition()
  tab.set_storage_full(true)
  give_up(tab, "Lint")
  tab.set_storage_full(false)
  tab.click("Go on")
  breathe(tab, 1)
  tab.reload()
  expect_air(tab, "Gloom", 29, 20)
  expect bests(tab) == ["Glow 50"]
}

// A test's today is 1 March 2027.
const todays_key = "expedition/20270301/mended"

type Way = by_link | by_colony_link | by_button | by_another_tab

// Gloom's best was 80 already, and each of these reveals is worth 50.
test "however an expedition is reopened, its reveals count at once, and are saved if there's room" {
  set_time_limit(120s)
  (way, reveals, counted) = each(
    (Way.by_link, 3, "Glow 50, Gloom 80, Abyss 50, Expedition 204"),
    (:by_colony_link, 2, "Glow 50, Gloom 80"),
    (:by_button, 3, "Glow 50, Gloom 80, Abyss 50, Expedition 204"),
    (:by_another_tab, 1, "Glow 50, Gloom 80"),
    (:by_link, 0, "Gloom 80"),
  )
  is_full = each(false, true)
  tab = open_expedition(if way == :by_another_tab { "/?expedition=20270301" } else { "/" })
  tab.store(:local, "records", `{"best":{"gloom":80}}`)
  tab.store(:local, todays_key, expedition_after(reveals, breaths: 1), is_heard: false)
  tab.set_storage_full(is_full)
  match way {
    :by_link => tab.visit("/?expedition=20270301")
    :by_colony_link => tab.visit("/?dive=abyss&colony=20270301")
    :by_button => tab.click("Expedition")
    :by_another_tab => tab.store(:local, "round/glow/8", accusation)
  }

  expect bests(tab).join(", ") == counted
  tab.visit("/?dive=gloom&colony=8")
  expect bests(tab).join(", ") == if is_full { "Gloom 80" } else { counted }
}

test "a best that had no room is saved on reopening in that tab, beside any from another tab" {
  set_time_limit(120s)
  (other_bests, counted) = each(
    (`{"best":{}}`, "Glow 50"),
    (`{"best":{"glow":30,"abyss":70}}`, "Glow 50, Abyss 70"),
    (`{"best":{"glow":90}}`, "Glow 90"),
  )
  tab = test_tabs.open_blank_tab()
  tab.store(:local, "records", `{"best":{}}`)
  tab.store(:local, todays_key, expedition_after(1, breaths: 1))
  tab.set_storage_full(true)
  tab.visit("/?expedition=20270301")
  for button in ["New colony", "Leave"] { tab.click(button) }
  tab.set_storage_full(false)
  tab.store(:local, "records", other_bests)
  tab.click("Expedition")
  expect bests(tab).join(", ") == counted
  tab.visit("/?dive=gloom&colony=8")
  expect bests(tab).join(", ") == counted
}

test "the notice that a best wasn't saved stays dismissed, though each move tries again" {
  set_time_limit(120s)
  notice = "Your changes couldn't be saved on this device."
  tab = open_expedition()
  tab.set_storage_full(true)
  give_up(tab, "Lint")
  expect tab.screen().contains(notice)
  for button in ["Dismiss", "Go on"] { tab.click(button) }
  breathe(tab, 1)
  expect not tab.screen().contains(notice)
}
