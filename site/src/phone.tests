// While booking three recipes each with no clash, a phone shows all that a booking is chosen by.
import test_tabs { BrowserTab, css }
import ./pages

with test_tabs

const needed = ".recipe, .equipment .timeline-row[role=group], .prompt, .scoreboard"

// This many parts are all on the screen along with the masthead, and none covers another.
fn expect_fits_phone(tab: BrowserTab, count: Int) {
  boxes = tab.bounding_boxes(css(needed))
  expect boxes.size == count and tab.bounding_box(css(".masthead")).y >= 0.0
  for index, box in boxes {
    expect 0.0 <= box.y and box.y + box.height <= 800.0 and box.height > 0.0
    expect boxes[..index].all(other => not box.overlaps(other))
  }

  expect not tab.overflows_horizontally(css("html, .recipe, .prompt, .scoreboard"))
}

test "a game from before kitchens and matches loads as it was, and fits a phone" {
  tab = pages.open_saved(
    `{"deal":{"blue":["sourdough","brioche","pita"],"red":["croissant","rye","pretzel"]},`
      + `"first":"blue","moves":[{"batch":0,"start":9},{"batch":4,"start":7}]}`
  )
  tab.resize(390, 800)
  expect tab.count(css(".block")) == 2 and tab.count(css(".job, .scoreboard, .alert")) == 0

  tab.click("Brioche")
  tab.hover("Start at 3:40")
  expect_fits_phone(tab, 10)
  expect tab.is_visible("Mix 30 min, rise 30–50, shape 10, rise 20–50, bake 30")
  expect not tab.is_disabled("Book it")
}

// Baking the soda bread at 5:30 has the longest preview from 10,000 random mornings of this size.
fn open_last_morning() -> BrowserTab {
  today = pages.morning_of(
    [:rye, :brioche, :soda],
    [:croissant, :baguette, :bagel],
    [(3, 4), (2, 11), (4, 6)],
    rival: :master,
    first: :red,
    kitchen: :wedding_cake,
  )
  pages.open_match_at(:six, [(18, 20); 5], today)
}

test "the longest preview fits a phone, along with a full scoreboard and the jobs' names" {
  tab = open_last_morning()
  tab.resize(390, 800)
  tab.click("Soda bread")
  later = tab.bounding_box("Later")
  tab.hover("Start at 5:30")
  expect tab.bounding_box("Later") == later
  expect pages.prompt(tab)[1].size > 250
  expect_fits_phone(tab, 11)
  expect tab.texts(css(".totals b")) == ["You 90", "Gaspard 100"]
  expect tab.texts(css(".job-key")) == ["Wedding cake", "Wedding cake", "Wedding cake"]
}

test "a phone shows it all through a morning whose rows grow as they spoil" {
  set_time_limit(120s)
  tab = pages.open_match(:two, [pages.game_a, []])
  tab.resize(390, 800)
  for booking in pages.game_b {
    expect_fits_phone(tab, 11)
    pages.book(tab, [booking])
  }
}
