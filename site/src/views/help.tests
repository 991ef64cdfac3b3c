import test_tabs { css, open_tab }
import ../pages { open_standoff }

with test_tabs

test "the help's example matches its words, and the keys do nothing behind it" {
  tab = open_standoff()
  tab.click("How to play")
  expect tab.texts(css("dialog .method > *"))
    == ["Mix 10", "Rise 30–50", "Shape 10", "Rise 20–40", "Bake 40"]
  tab.press("u")
  tab.press("escape")
  expect tab.count(css("dialog")) == 0 and tab.count(css(".block")) == 4
}

test "the help explains the shop's jobs, special orders, matches and the record" {
  tab = open_tab("/")
  tab.click("How to play")
  expect tab.texts(css("dialog em"))
    == ["at risk", "safe", "clash", "jobs", "special order", "match", "record"]
}
