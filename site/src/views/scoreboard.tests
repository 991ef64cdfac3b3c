import json
import test_tabs { BrowserTab, css, open_tab, wait }
import ../pages { game_a, game_b, open_match, run_morning }

with test_tabs

fn board(tab: BrowserTab) -> Text {
  tab.texts(css(".scoreboard :is(h2, .kitchen, li, .totals b)")).join(" | ")
}

fn totals(tab: BrowserTab) -> Text { tab.texts(css(".totals b")).join(", ") }

// Its sentences, and then its buttons.
fn verdict(tab: BrowserTab) -> List<Text> { tab.texts(css(".verdict :is(h2, button)")) }

test "a single morning has no scoreboard, even once its lists are swapped" {
  tab = pages.open_close_finish()
  run_morning(tab)
  expect verdict(tab) == ["Blue wins, 8 loaves to 7.", "Swap lists", "Play again"]
  tab.click("Swap lists")
  expect tab.count(css(".scoreboard")) == 0
}

test "a match of two is played from both sides, and its totals decide it" {
  set_time_limit(120s)
  tab = open_match(:two, [])
  pages.book(tab, game_a)
  tab.click("Run the morning")
  tab.type("Time of the morning", "23")
  expect board(tab) == "Morning 1 of 2 | Kitchen: Empty | Blue 0 | Red 0"
  tab.click("Skip")
  expect board(tab) == "Morning 1 of 2 | Kitchen: Empty | Morning 1: 8–7 | Blue 8 | Red 7"
  expect verdict(tab) == ["Blue wins, 8 loaves to 7.", "Next morning"]

  tab.double_click("Next morning")
  for _ in 0..2 {
    tab.press("u")
    expect board(tab) == "Morning 2 of 2 | Kitchen: Empty | Morning 1: 8–7 | Blue 8 | Red 7"
    expect tab.texts(css(".baker-red .title strong")) == ["Sourdough", "Brioche", "Pita"]
    expect tab.count(css(".prompt.baker-red")) == 1
    expect tab.count(css(".block:not(.trial)")) == 0 and tab.is_disabled("Undo")
    tab.reload()
  }

  pages.book(tab, game_b)
  expect totals(tab) == "Blue 8, Red 7"
  run_morning(tab)
  expect board(tab)
    == "Morning 2 of 2 | Kitchen: Empty | Morning 1: 8–7 | Morning 2: 3–2 | Blue 11 | Red 9"
  expect verdict(tab)
    == ["Blue wins, 3 loaves to 2.", "Blue wins the match, 11 loaves to 9.", "Play again"]
}

test "the same game from both sides ties the match" {
  tab = open_match(:two, [game_a, game_a])
  run_morning(tab)
  expect verdict(tab)
    == ["Red wins, 8 loaves to 7.", "The match is tied, at 15 loaves each.", "Play again"]
}

test "the slider takes the verdict and today's loaves away, but leaves the record" {
  tab = open_match(:two, [game_b, game_a], rival: :baker)
  tab.set_frame_rate(5)
  run_morning(tab)
  expect verdict(tab)
    == ["Odile wins, 8 loaves to 7.", "Odile wins the match, 11 loaves to 9.", "Play again"]
  expect totals(tab) == "You 9, Odile 11"

  tab.type("Time of the morning", "12")
  wait(5s)
  expect verdict(tab).is_empty() and totals(tab) == "You 2, Odile 3"
  expect pages.prompt(tab)[0] == "5:00 a.m." and pages.records(tab)[1] == "0 won, 1 lost, 0 tied"

  tab.click("Play")
  expect pages.prompt(tab)[0] == "5:00 a.m."
  wait(1600ms)
  expect pages.prompt(tab)[0] == "5:10 a.m."
}

test "Undo takes a morning off the totals, and replaying it never adds it twice" {
  tab = open_match(:two, [game_a])
  run_morning(tab)
  tab.click("Undo")
  expect totals(tab) == "Blue 0, Red 0" and tab.count(css(".block")) == 10

  pages.book(tab, ["croissant 6:40"])
  run_morning(tab)
  for _ in 0..2 {
    tab.click("Replay")
    expect totals(tab) == "Blue 0, Red 0"
    tab.click("Skip")
    expect totals(tab) == "Blue 8, Red 7"
  }
}

test "a second tab at the same verdict follows the first to the next morning" {
  tab = open_match(:two, [game_a])
  other = open_tab("/")
  for it in [tab, other] { run_morning(it) }
  tab.click("Next morning")
  pages.book(tab, ["sourdough 4:50"])
  expect board(other) == "Morning 2 of 2 | Kitchen: Empty | Morning 1: 8–7 | Blue 8 | Red 7"
  expect other.count(css(".block")) == 1 and verdict(other).is_empty()
}

test "in a tab that has fallen behind, Next morning and Undo only catch up" {
  tab = open_match(:two, [game_a])
  run_morning(tab)
  newer = json.encode(pages.match_after(:two, [game_a, ["sourdough 4:50"]]))
  tab.store(:local, "round", newer, is_heard: false)
  tab.click(each("Next morning", "Undo"))
  expect board(tab) == "Morning 2 of 2 | Kitchen: Empty | Morning 1: 8–7 | Blue 8 | Red 7"
  expect pages.label_of(tab, ".block") == "Sourdough: mixing 4:50–5:10"
  expect tab.stored(:local, "round") == newer
}

test "a match of six goes round the kitchens, and the rival opens every second morning" {
  set_time_limit(120s)
  tab = open_tab("/")
  pages.deal_new(tab, ["Pip", "Busy Friday", "Cold oven", "Match of 6"])
  var lists = List<List<Text>>()
  for pair, kitchen in ["Cold oven", "Wedding cake", "Empty"] {
    for morning in [2 * pair + 1, 2 * pair + 2] {
      wait(5s)
      expect board(tab).starts_with("Morning {morning} of 6 | Kitchen: {kitchen} |")
      expect tab.count(css(".job")) == [1, 3, 0][pair]
      expect tab.count(css(".baker-blue .recipe")) == 4 and tab.count(css(".recipe")) == 8
      expect tab.count(css(".block.baker-red")) == 1 - morning % 2
      expect tab.count(css(".block.baker-blue")) == 0 and tab.is_disabled("Undo")
      lists.push(tab.texts(css(".title strong")))

      pages.book_the_rest(tab)
      run_morning(tab)
      expect verdict(tab).size == if morning < 6 { 2 } else { 3 }
      if morning < 6 { tab.click("Next morning") }
    }

    expect lists[2 * pair + 1] == lists[2 * pair][4..] + lists[2 * pair][..4]
  }

  expect Set.of(lists).size == 6
}

test "a match that begins with Wedding cake goes on to Empty" {
  set_time_limit(120s)
  tab = open_tab("/")
  pages.deal_new(tab, ["A friend", "Wedding cake", "Match of 4"])
  for _ in 0..2 {
    pages.book_the_rest(tab)
    run_morning(tab)
    tab.click("Next morning")
  }

  expect tab.texts(css(".scoreboard :is(h2, .kitchen)")) == ["Morning 3 of 4", "Kitchen: Empty"]
  expect tab.count(css(".job")) == 0
}

test "total loaves decide a match, whoever won more mornings" {
  // Red's brioche makes 6 loaves, and its soda bread 4. Blue only bakes its bagels.
  today = pages.morning_of([:rye, :bagel], [:brioche, :soda], [], first: :red)
  tab = pages.open_match_at(:four, [(8, 7), (3, 2), (9, 8)], today)
  pages.book(tab, [
    "soda 3:00", "rye 6:50", "soda 3:30", "bagel 3:20", "brioche 3:50", "bagel 4:10",
    "brioche 4:50", "bagel 4:40", "brioche 5:20",
  ])
  run_morning(tab)
  expect verdict(tab)
    == ["Red wins, 10 loaves to 4.", "Red wins the match, 27 loaves to 24.", "Play again"]
}
