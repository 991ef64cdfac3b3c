// The record of matches against each rival, from a match's last booking to what New morning shows.
import json
import test_tabs { BrowserTab, open_tab, wait }
import ./pages { game_a, game_b, no_matches, open_match, records, run_morning }

with test_tabs

const no_record: List<Text> = [no_matches, no_matches, no_matches]
const beat_pip: List<Text> = ["1 won, 0 lost, 0 tied", no_matches, no_matches]

// The person has the last booking of the match, which is the pretzel's bake.
fn open_before_beating_pip() -> BrowserTab {
  open_match(:two, [game_a, game_b[..9].list()], rival: :apprentice)
}

test "a match counts once from its last booking, and Undo takes it off" {
  set_time_limit(120s)
  tab = open_before_beating_pip()
  expect records(tab) == no_record
  pages.book(tab, ["pretzel 5:20"])
  expect records(tab) == beat_pip

  run_morning(tab)
  expect tab.is_visible("You win the match, 11 loaves to 9.")
  for button in ["Replay", "Skip"] { tab.click(button) }
  expect records(tab) == beat_pip
  tab.reload()
  other = open_tab("/")
  run_morning(other)
  expect records(tab) == beat_pip and records(other) == beat_pip

  tab.click("Undo")
  expect records(tab) == no_record and records(other) == no_record
  pages.book(other, ["pretzel 5:00"])
  expect records(tab) == beat_pip
}

test "the record outlasts an abandoned match, a single morning and a match with a friend" {
  set_time_limit(120s)
  tab = open_match(:two, [game_a, game_b], rival: :apprentice)
  pages.deal_new(tab, ["Pip", "Match of 2"])
  pages.book_the_rest(tab)
  pages.deal_new(tab, ["Pip", "One morning"])
  pages.book_the_rest(tab)
  expect records(tab) == beat_pip

  pages.deal_new(tab, ["A friend", "Match of 2"])
  pages.book_the_rest(tab)
  run_morning(tab)
  tab.click("Next morning")
  pages.book_the_rest(tab)
  expect records(tab) == beat_pip
  pages.deal_new(tab, [])
  tab.reload()
  expect records(tab) == beat_pip
}

test "a loss and a tie go beside their own rival" {
  expect records(open_match(:two, [game_b, game_a], rival: :baker))
    == [no_matches, "0 won, 1 lost, 0 tied", no_matches]
  expect records(open_match(:two, [game_a, game_a], rival: :master))
    == [no_matches, no_matches, "0 won, 0 lost, 1 tied"]
}

test "two tabs that both wait for the rival's last booking count the match once" {
  // All that's left to book is the bake of Pip's sourdough.
  second: List<Text> = [
    "sourdough 3:10", "pretzel 6:20", "pita 6:40", "croissant 6:50", "sourdough 4:40", "rye 6:30",
    "brioche 5:30",
  ]
  tab = open_match(:two, [game_b, second], rival: :apprentice)
  other = open_tab("/")
  expect pages.prompt(tab)[0] == "Pip is thinking…" and pages.prompt(other) == pages.prompt(tab)
  wait(5s)
  pages.deal_new(tab, [])
  pages.deal_new(other, [])
  expect records(tab)[0] == "0 won, 1 lost, 0 tied"
}

test "a tab that has fallen behind neither counts a match again nor takes it off" {
  tab = open_match(:two, [game_a, game_b], rival: :apprentice)
  won = pages.match_after(:two, [game_a, game_b], rival: :apprentice)
  newer = won.followed_by(pages.match_after(:two, []).today, :two)
  tab.store(:local, "round", json.encode(newer), is_heard: false)
  if each(false, true) {
    tab.click("Undo")
  } else {
    pages.deal_new(tab, [])
    tab.click("Deal the recipes")
  }

  expect records(tab) == beat_pip
}

test "the record outlasts a saved game that can't be read" {
  won = pages.match_after(:two, [game_a, game_b], rival: :apprentice)
  text = json.encode(won.followed_by(pages.match_after(:two, []).today, :two))
  tab = pages.open_saved(text.replace("sourdough", "muffin"))
  expect tab.is_visible("Your saved game couldn’t be read, so this is a new one.")
  tab.click("Start at 3:00")
  tab.reload()
  expect records(tab) == beat_pip
}
