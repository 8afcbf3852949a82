// Which round or expedition an address opens, and which are dealt.
import test_tabs { css, open_tab }
import ../rules/samples { kept_expedition, one_lamp, reveal_for_30 }
import ../views/helpers {
  answer, breathe, crab_named, expect_air, is_ordinary, open_colony, open_expedition, open_paused,
}

with test_tabs

test "a broken link opens the first dive" {
  tab = open_tab(each("/?dive=trench&colony=x", "/?colony=-1", "/?colony=99999999999999999999"))
  expect tab.count(css(".marker")) == 24
}

test "an expedition outranks a colony in the address, unless its number is bad" {
  set_time_limit(120s)
  tab = open_expedition("/?dive=abyss&colony=3&expedition=4294967295")
  expect_air(tab, "Glow", 30, 10, number: 4_294_967_295)
  tab.visit("/?expedition={each("-1", "x", "", "4294967296")}&dive=glow&colony=7")
  expect tab.texts(css(".marker"))[..2] == ["Zed", "Ida"] and tab.count(css(".air")) == 0
}

test "the address names the colony from its first lamp or accusation" {
  set_time_limit(120s)
  tab = open_paused("/?dive=gloom")
  names = tab.texts(css(".marker"))
  tab.click(crab_named(names[0]))
  expect tab.address() == "/?dive=gloom" and tab.stored_keys(:local) == []
  if each(false, true) { tab.press("l") } else { tab.click("Accuse {names[0]}") }
  expect tab.address().starts_with("/?dive=gloom&colony=")
  helpers.accuse(open_colony(dive: "gloom"), "Coco")
  tab.reload()
  expect tab.texts(css(".marker")) == names
}

fn deals_afresh(address: Str) -> Bool {
  tab = open_paused(address)
  is_fresh = tab.is_visible("Who started it?") and tab.address() == address
  tab.close()
  is_fresh
}

test "an address with no colony opens the latest round, until that's revealed" {
  set_time_limit(120s)
  earlier = open_colony()
  helpers.accuse(earlier, "Fern")
  for (number, model) in [(1, "Fern"), (2, "Ida")] { answer(earlier, number, model) }
  earlier.close()

  tab = open_paused("/")
  expect tab.texts(css("h2")) == ["Whom does Clem copy?"]
  expect tab.address() == "/?dive=glow&colony=7"
  for (number, said) in [(1, "Otto copies Fern"), (2, "Zed copies Ida")] {
    tab.click("Question {number}, answered")
    expect tab.texts(css(".answer")) == ["You say that {said}."]
  }

  for (number, model) in [(3, "Kiwa"), (4, "Echo"), (5, "Dot")] { answer(tab, number, model) }
  tab.click("Reveal")
  expect tab.texts(css(".total")) == ["70 of 100"]
  expect deals_afresh("/")
}

test "the latest move counts only if its key is exactly that of something kept" {
  set_time_limit(120s)
  tab = open_colony()
  helpers.accuse(tab, "Olaf")
  for key in [
    "round/glow/7/mended", "round/glow/07", "round/trench/7", "round/glow/4294967296",
    "round/glow/8", "expedition/7", "",
  ] {
    tab.store(:local, "latest", key)
    expect deals_afresh("/")
  }

  tab.store(:local, "latest", "round/glow/7")
  tab.visit("/")
  expect tab.texts(css("h2")) == ["Whom does Fern copy?"]
}

test "a round that was left opens only by its link, until it has another move" {
  set_time_limit(120s)
  tab = open_colony()
  helpers.accuse(tab, "Olaf")
  for button in ["New colony", "Leave"] { tab.click(button) }
  expect deals_afresh("/")
  tab.visit("/?dive=glow&colony=7")
  expect tab.texts(css("h2")) == ["Whom does Fern copy?"]
  expect tab.texts(css(".marker:has(.accused)")) == ["Olaf"]
  expect deals_afresh("/?dive=glow")
  answer(tab, 1, "Lint")
  expect not deals_afresh("/")
}

test "tabs on two colonies don't disturb each other, and the latest move decides which reopens" {
  set_time_limit(120s)
  (glow, gloom) = (open_colony(), open_colony(dive: "gloom"))
  helpers.accuse(glow, "Olaf")
  helpers.accuse(gloom, "Coco")
  gloom.click("Question 3")
  answer(glow, 1, "Lint")
  expect gloom.attribute("Question 3", "aria-pressed") == "true"
  for button in ["New colony", "Leave"] { gloom.click(button) }
  for address in ["/", "/?dive=glow"] {
    expect open_paused(address).texts(css("h2")) == ["Whom does Otto copy?"]
  }

  expect deals_afresh("/?dive=gloom")
}

test "an address that names nothing returns to it, until it's left or another move is made" {
  set_time_limit(120s)
  breathe(open_expedition(), 1)
  tab = open_expedition("/")
  expect_air(tab, "Glow", 29, 20)
  expect tab.address() == "/?expedition=7" and is_ordinary(open_expedition("/?dive=glow"))
  for button in ["New colony", "Leave"] { tab.click(button) }
  tab.visit("/")
  expect is_ordinary(tab)
  tab.visit("/?expedition=7")
  breathe(tab, 1)
  tab.visit("/")
  expect_air(tab, "Glow", 28, 30)
  tab.visit("/?dive=glow&colony=8")
  helpers.accuse(tab, "Suki")
  tab.visit("/")
  expect tab.address() == "/?dive=glow&colony=8"
}

// A test's random numbers are the same on every run, so these are the colonies that would be next.
test "a colony that's kept is never dealt, by a visit or by a button" {
  set_time_limit(120s)
  (dive, next_number) = each(("glow", 359800), ("gloom", 639468))
  is_kept = each(false, true)
  tab = test_tabs.open_blank_tab()
  if is_kept {
    tab.store(:local, "round/{dive}/{next_number}", reveal_for_30)
  }

  tab.visit("/")
  if dive == "gloom" { tab.click("Gloom") }
  helpers.accuse(tab, tab.texts(css(".marker"))[0])
  expect (tab.address() == "/?dive={dive}&colony={next_number}") == not is_kept
}

// A test's random numbers are the same on every run, so 359800 is the number that would be next.
test "an expedition's colonies are never dealt" {
  set_time_limit(120s)
  is_kept = each(false, true)
  tab = test_tabs.open_blank_tab()
  if is_kept { tab.store(:local, "expedition/359800", kept_expedition) }
  tab.visit("/")
  helpers.accuse(tab, tab.texts(css(".marker"))[0])
  expect tab.address().starts_with("/?dive=glow&colony=")
  expect tab.address().ends_with("=359800") == not is_kept
}

// Here it's 1308600600.
test "Another expedition deals a number with nothing kept" {
  set_time_limit(120s)
  key = each(
    "expedition/8",
    "round/glow/1308600600",
    "round/abyss/1308600600/mended",
    "expedition/1308600600/mended",
  )
  tab = test_tabs.open_blank_tab()
  for stored in ["round/gloom/7", key] { tab.store(:local, stored, one_lamp) }
  tab.visit("/?expedition=7")
  tab.click("Another expedition")
  expect tab.texts(css(".breaths")) == ["30 breaths left"]
  expect (tab.address() == "/?expedition=1308600600") == (key == "expedition/8")
}
