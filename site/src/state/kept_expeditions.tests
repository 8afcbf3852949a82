// What becomes of an expedition at a reload, in a second tab, and when storage is full or damaged.
import test_tabs { BrowserTab, css, wait }
import ../rules/samples { expedition_after, kept_expedition, one_lamp, reveal_for_30 }
import ../views/helpers { breathe, crab_named, expect_air, give_up, open_expedition, play }

with test_tabs

test "an expedition is kept from its first breath, and a reload gives none back" {
  set_time_limit(120s)
  tab = open_expedition()
  for target in [crab_named("Olaf"), "Play"] { tab.click(target) }
  expect tab.stored_keys(:local) == []
  breathe(tab, 1)
  tab.reload()
  expect_air(tab, "Glow", 29, 20)
  expect tab.is_visible("Play") and tab.value("Tick") == "0" and tab.browser_messages() == []
}

test "it reopens at its first unrevealed colony, with that colony's lamps and film" {
  set_time_limit(120s)
  tab = test_tabs.open_blank_tab()
  tab.store(:local, "expedition/7", kept_expedition)
  tab.visit("/?expedition=7")
  expect_air(tab, "Gloom", 20, 70)
  tab.click(crab_named("Coco"))
  expect tab.is_visible("Put a lamp here (2 left)")
  give_up(tab, "Nori")
  tab.reload()
  expect_air(tab, "Abyss", 20, 10)
}

test "a tab at a reveal stays there while another goes on, and its air follows" {
  set_time_limit(120s)
  (first, second) = (open_expedition(), open_expedition())
  give_up(first, "Dune")
  first.click("Go on")
  breathe(first, 2)
  expect_air(second, "Glow", 28, 599)
  second.click("Go on")
  expect_air(second, "Gloom", 28, 30)
}

test "a tab that slept through another's breaths can't give them back, or spend one too late" {
  set_time_limit(120s)
  tab = open_expedition()
  tab.store(:local, "expedition/7", kept_expedition, is_heard: false)
  if each(false, true) { breathe(tab, 1) } else { helpers.accuse(tab, "Lint") }
  expect_air(tab, "Glow", 20, 599)
  expect tab.stored(:local, "expedition/7") == kept_expedition
  tab.store(:local, "expedition/7", kept_expedition.replace(":6", ":7"), is_heard: false)
  tab.click("Go on")
  expect_air(tab, "Gloom", 19, 80)
  tab.store(:local, "expedition/7", kept_expedition.replace(":6", ":9"), is_heard: false)
  breathe(tab, 1)
  expect_air(tab, "Gloom", 16, 110)
}

test "a tab that slept through an accusation still spends its breath, and plays what that filmed" {
  set_time_limit(120s)
  tab = open_expedition()
  tab.store(:local, "expedition/7", expedition_after(0, breaths: 2), is_heard: false)
  breathe(tab, 1)
  expect_air(tab, "Glow", 27, 40)
  expect tab.is_visible("Whom does Fern copy?") and tab.value("Tick") == "30"
}

test "moves that couldn't be saved give way to another tab's breath, even after a reveal" {
  set_time_limit(120s)
  (unsaved, other) = (open_expedition(), open_expedition())
  unsaved.set_storage_full(true)
  breathe(unsaved, 5)
  wait(2s)
  if each(false, true) {
    give_up(unsaved, "Dune")
    unsaved.click("Go on")
  }

  unsaved.set_storage_full(false)
  breathe(other, 2)
  expect_air(unsaved, "Glow", 28, 30)
  expect unsaved.texts(css(".clock")) == ["tick 0"]
}

test "one that has spent 31 breaths opens unplayed, and harms nothing else" {
  set_time_limit(120s)
  tab = test_tabs.open_blank_tab()
  tab.store(:local, "round/glow/8", reveal_for_30)
  tab.store(:local, "records", `{"best":{"glow":80}}`)
  tab.store(:local, "expedition/7", each(kept_expedition.replace(":6", ":27"), "\{"))
  tab.visit("/?expedition=7")
  expect_air(tab, "Glow", 30, 10)
  breathe(tab, 1)
  tab.reload()
  expect_air(tab, "Glow", 29, 20)
  expect tab.stored(:local, "round/glow/8") == reveal_for_30
  tab.visit("/?dive=glow&colony=8")
  expect tab.texts(css(".total")) == ["30 of 100"]
    and tab.texts(css(".best")) == [", best score 80"]
}

test "with storage full, it's played out, and the browser asks before it's lost" {
  set_time_limit(240s)
  tab = open_expedition()
  tab.set_storage_full(true)
  breathe(tab, 1)
  reveals = each(0, 1, 3)
  if reveals > 0 { play(tab, "Lint", ["Lint", "Fern", "Rita", "Kiwa", "Echo"]) }
  if reveals > 1 {
    tab.click("Go on")
    play(tab, "Nori", ["Nori", "Fig", "Moss", "Kit", "Opal"])
    tab.click("Go on")
    play(tab, "Dot", ["Gus", "Fig", "Fuzz", "Alvin", "Zed"])
    tab.click("Go on")
    expect tab.texts(css(".score")) == ["328 points"]
  }

  tab.reload()
  expect tab.browser_messages().has("Leave site?") == (reveals < 3)
}

test "tabs on the expedition and on its colonies share one tank, and its links lead into it" {
  set_time_limit(240s)
  tabs = [open_expedition(), open_expedition(), helpers.open_colony(dive: "abyss", tick: 300)]
  breathe(tabs[0], 3)
  breathe(tabs[1], 2)
  for tab in tabs {
    expect_air(tab, "Glow", 25, 60)
    expect tab.address() == "/?expedition=7" and tab.count(css(".marker")) == 24
  }

  give_up(tabs[0], "Dune")
  for tab in tabs { breathe(tab, 1) }
  for tab in tabs {
    expect_air(tab, "Glow", 25, 599)
    tab.close()
  }

  later = open_expedition("/")
  expect_air(later, "Gloom", 25, 10)
  later.visit("/?dive=abyss&colony=7")
  expect_air(later, "Gloom", 25, 10)
  later.visit("/?dive=glow&colony=7")
  expect later.texts(css(".total")) == ["2 of 100"]
  later.click("Go on")
  expect_air(later, "Gloom", 25, 10)
}

fn expect_barred_by_gloom(tab: BrowserTab) {
  expect tab.texts(css("h2")) == ["Gloom 7 has been played"] and tab.count(css("canvas")) == 0
  breathe(tab, 1)
  expect tab.stored(:local, "expedition/7") is none
}

test "an ordinary round in one of its colonies bars it, and stays as it was" {
  set_time_limit(120s)
  (waiting, ordinary) = (open_expedition(), helpers.open_colony(dive: "gloom"))
  ordinary.click(crab_named("Coco"))
  ordinary.press("l")
  expect_barred_by_gloom(waiting)
  waiting.reload()
  expect_barred_by_gloom(waiting)
  waiting.click("Another expedition")
  expect waiting.texts(css(".breaths")) == ["30 breaths left"]
  breathe(waiting, 1)

  ordinary.reload()
  ordinary.click(crab_named("Pip"))
  helpers.next_frames()
  expect helpers.has_lamp(ordinary, "Coco") and ordinary.is_visible("Put a lamp here (2 left)")
  expect ordinary.attribute("Tick", "max") == "599"
}

test "it names the first colony that bars it, with no dive chosen, and isn't the latest move" {
  set_time_limit(120s)
  tab = helpers.open_colony(dive: "gloom")
  tab.click(crab_named("Coco"))
  tab.click("Put a lamp here (3 left)")
  tab.visit("/?dive=abyss&colony=7")
  helpers.accuse(tab, "Dot")
  tab.visit("/?expedition=7")
  expect_barred_by_gloom(tab)
  expect tab.texts(css("[aria-label=Dive] [aria-pressed=false]")) == ["Glow", "Gloom", "Abyss"]
  tab.visit("/")
  expect tab.address() == "/?dive=abyss&colony=7"
  expect tab.texts(css("h2")) == ["Whom does Rex copy?"]
}

test "a tab that slept through a round's first move can't begin the expedition" {
  set_time_limit(120s)
  tab = open_expedition()
  tab.store(:local, "round/gloom/7", one_lamp, is_heard: false)
  if each(false, true) { breathe(tab, 1) } else { helpers.accuse(tab, "Lint") }
  expect_barred_by_gloom(tab)
}

test "a tab that slept through the expedition's first move can't begin a round" {
  set_time_limit(120s)
  tab = helpers.open_colony(dive: "gloom")
  tab.store(:local, "expedition/7", kept_expedition, is_heard: false)
  helpers.accuse(tab, "Brine")
  expect_air(tab, "Gloom", 20, 70)
  expect tab.stored_keys(:local) == ["expedition/7", "records"] and tab.count(css(".flag")) == 0
  expect tab.stored(:local, "records") == `{"best":{"glow":70}}`
}

test "a damaged round bars no expedition, and a damaged expedition takes no colony" {
  set_time_limit(120s)
  tab = test_tabs.open_blank_tab()
  tab.store(:local, "round/gloom/7", one_lamp.replace("3", "3,3"))
  tab.store(:local, "expedition/7", kept_expedition.replace(":6", ":27"))
  tab.visit("/?expedition=7")
  expect_air(tab, "Glow", 30, 10)
  tab.visit("/?dive=glow&colony=7")
  expect helpers.is_ordinary(tab)
}
