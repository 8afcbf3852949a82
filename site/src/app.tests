import test_tabs { css, open_tab }

with test_tabs

test "the page opens on the easiest dive, and another can be chosen" {
  tab = open_tab("/")
  expect tab.texts(css("header [aria-pressed=true]")) == ["Glow"]
  tab.click("Abyss")
  expect tab.texts(css("header [aria-pressed=true]")) == ["Abyss"]
}
