import json
import test_tabs { BrowserTab, css, open_tab, wait }
import ../pages {
  choose_order, game_a, game_b, no_matches, open_match, open_standoff, records, run_morning,
}
import ../layout { is_in_dialog }
import ../rules/rival { Rival }

with test_tabs

test "a new morning has the rival and the number of recipes that were chosen" {
  tab = open_standoff()
  tab.click("New morning")
  tab.click("Gaspard")
  tab.click("Market day")
  tab.click("Deal the recipes")
  expect tab.texts(css(".baker-card h2")) == ["You", "Gaspard"]
  expect tab.count(css(".recipe")) == 10 and tab.count(css(".block")) == 0
}

test "a choice that's canceled changes nothing, and isn't remembered" {
  tab = open_standoff(rival: :baker)
  tab.click("New morning")
  expect tab.is_visible("This ends the game you’re in.")
  tab.click("Pip")
  tab.click("Cancel")
  expect tab.count(css(".block")) == 4
  tab.click("New morning")
  expect tab.is_checked(css("input[aria-label=Odile]"))
}

test "a rival that was thinking doesn't move in the new morning" {
  tab = open_standoff(rival: :baker)
  tab.click("Start at 4:20")
  tab.click("New morning")
  tab.click("A friend")
  tab.click("Deal the recipes")
  wait(5s)
  expect tab.texts(css(".baker-card h2")) == ["Blue", "Red"] and tab.count(css(".block")) == 0
}

const no_record: List<Text> = [no_matches, no_matches, no_matches]
const beat_pip: List<Text> = ["1 won, 0 lost, 0 tied", no_matches, no_matches]

// The person has the last booking of the match, which is the pretzel's bake.
fn open_before_beating_pip() -> BrowserTab {
  open_match(:two, [game_a, game_b[..9].list()], rival: :apprentice)
}

test "a match counts once from its last booking, and Undo takes it off" {
  set_time_limit(120s)
  tab = open_before_beating_pip()
  expect records(tab) == no_record
  pages.book(tab, ["pretzel 5:20"])
  expect records(tab) == beat_pip

  run_morning(tab)
  expect tab.is_visible("You win the match, 11 loaves to 9.")
  for button in ["Replay", "Skip"] { tab.click(button) }
  expect records(tab) == beat_pip
  tab.reload()
  other = open_tab("/")
  run_morning(other)
  expect records(tab) == beat_pip and records(other) == beat_pip

  tab.click("Undo")
  expect records(tab) == no_record and records(other) == no_record
  pages.book(other, ["pretzel 5:00"])
  expect records(tab) == beat_pip
}

test "the record outlasts an abandoned match, a single morning and a match with a friend" {
  set_time_limit(120s)
  tab = open_match(:two, [game_a, game_b], rival: :apprentice)
  pages.deal_new(tab, ["Pip", "Match of 2"])
  pages.book_the_rest(tab)
  pages.deal_new(tab, ["Pip", "One morning"])
  pages.book_the_rest(tab)
  expect records(tab) == beat_pip

  pages.deal_new(tab, ["A friend", "Match of 2"])
  pages.book_the_rest(tab)
  run_morning(tab)
  tab.click("Next morning")
  pages.book_the_rest(tab)
  expect records(tab) == beat_pip
  pages.deal_new(tab, [])
  tab.reload()
  expect records(tab) == beat_pip
}

test "a loss and a tie go beside their own rival" {
  expect records(open_match(:two, [game_b, game_a], rival: :baker))
    == [no_matches, "0 won, 1 lost, 0 tied", no_matches]
  expect records(open_match(:two, [game_a, game_a], rival: :master))
    == [no_matches, no_matches, "0 won, 0 lost, 1 tied"]
}

test "two tabs that both wait for the rival's last booking count the match once" {
  // All that's left to book is the bake of Pip's sourdough.
  second: List<Text> = [
    "sourdough 3:10", "pretzel 6:20", "pita 6:40", "croissant 6:50", "sourdough 4:40", "rye 6:30",
    "brioche 5:30",
  ]
  tab = open_match(:two, [game_b, second], rival: :apprentice)
  other = open_tab("/")
  expect pages.prompt(tab)[0] == "Pip is thinking…" and pages.prompt(other) == pages.prompt(tab)
  wait(5s)
  pages.deal_new(tab, [])
  pages.deal_new(other, [])
  expect records(tab)[0] == "0 won, 1 lost, 0 tied"
}

test "a tab that has fallen behind neither counts a match again nor takes it off" {
  tab = open_match(:two, [game_a, game_b], rival: :apprentice)
  won = pages.match_after(:two, [game_a, game_b], rival: :apprentice)
  newer = won.followed_by(pages.match_after(:two, []).today, :two)
  tab.store(:local, "round", json.encode(newer), is_heard: false)
  if each(false, true) {
    tab.click("Undo")
  } else {
    pages.deal_new(tab, [])
    tab.click("Deal the recipes")
  }

  expect records(tab) == beat_pip
}

test "the record outlasts a saved game that can't be read" {
  won = pages.match_after(:two, [game_a, game_b], rival: :apprentice)
  text = json.encode(won.followed_by(pages.match_after(:two, []).today, :two))
  tab = pages.open_saved(text.replace("sourdough", "muffin"))
  expect tab.is_visible("Your saved game couldn’t be read, so this is a new one.")
  tab.click("Start at 3:00")
  tab.reload()
  expect records(tab) == beat_pip
}

fn open_third_morning() -> BrowserTab {
  tab = open_match(:four, [game_a, game_b, ["sourdough 3:00", "rye 3:20"]], rival: :master)
  tab.resize(1366, 650)
  tab
}

fn expect_third_morning(tab: BrowserTab) {
  expect tab.texts(css(".scoreboard h2, .totals b")) == ["Morning 3 of 4", "You 11", "Gaspard 9"]
  expect tab.count(css(".block")) == 2
}

test "Enter on a choice leaves the dialog open, and the match as it was" {
  tab = open_third_morning()
  tab.click("New morning")
  for choice in ["Gaspard", "Quiet Monday"] { tab.press_in(choice, "enter") }
  tab.click("Special order")
  for choice in ["Special order", "Equipment", "From", "For", "One morning"] {
    tab.press_in(choice, "enter")
  }

  tab.click("Cancel")
  tab.reload()
  expect_third_morning(tab)
}

test "Enter twice on New morning leaves the dialog open, and the match as it was" {
  tab = open_third_morning()
  tab.press_in("New morning", "enter")
  tab.press("enter")
  expect tab.is_visible("Deal the recipes")
  expect_third_morning(tab)
}

const keys: List<Text> = [
  "enter", "shift+enter", "ctrl+enter", "alt+enter", "meta+enter", "space", "left", "down", "u",
]

// This goes by the tab order, so it also tries any control that's added to the dialog.
test "no key on any other control than Deal the recipes changes the game" {
  set_time_limit(120s)
  tab = if each(false, true) { open_tab("/") } else { open_match(:four, [game_a, game_b, []]) }
  saved = tab.stored(:local, "round")
  for key in keys {
    tab.click("New morning")
    tab.click("Special order")
    tab.focus(css("[name=rival]:checked"))
    while not tab.is_focused("Cancel") {
      tab.press(key)
      if tab.count(css("select:open")) > 0 { tab.press("enter") }
      expect tab.count(css("dialog")) == 1 and tab.stored(:local, "round") == saved
      tab.press("tab")
    }

    tab.press(key)
    expect tab.stored(:local, "round") == saved
    tab.reload()
  }
}

test "Deal the recipes deals at a click, a tap, Enter or Space" {
  tab = open_standoff()
  tab.click("New morning")
  match each("click", "tap", "enter", "space") {
    "click" => tab.click("Deal the recipes")
    "tap" => tab.tap("Deal the recipes")
    key => tab.press_in("Deal the recipes", key)
  }

  expect tab.count(css("dialog, .block")) == 0
}

fn tab_to_deal(tab: BrowserTab) {
  while not tab.is_focused("Deal the recipes") { tab.press("tab") }
}

const match_warning = "This ends the match you’re in."

test "tabbing to Deal the recipes shows the warning, and Enter then deals once" {
  (width, height) = each((1366, 650), (390, 800))
  tab = open_third_morning()
  tab.resize(width, height)
  tab.press_in("New morning", "enter")
  tab_to_deal(tab)
  expect is_in_dialog(tab, css("small", text: match_warning))

  tab.key_down("enter")
  dealt = tab.stored(:local, "round")
  for _ in 0..3 { tab.key_repeat("enter") }
  tab.key_up("enter")
  expect tab.count(css("dialog, .scoreboard, .block")) == 0 and tab.stored(:local, "round") == dealt
}

test "in any window, every warning is in sight along with Deal the recipes" {
  set_time_limit(120s)
  (width, height) = each((1366, 650), (1280, 400), (740, 400), (390, 800), (360, 640))
  tab = open_third_morning()
  tab.resize(width, height)
  tab.click("New morning")
  tab.click("Market day")
  choose_order(tab, "Mixer", "3:00", 120)
  tab.focus("Gaspard")
  tab_to_deal(tab)
  expect is_in_dialog(tab, "Deal the recipes")
    and is_in_dialog(tab, css("small", text: match_warning))
  expect tab.count(css(".order-note small")) == 2 and is_in_dialog(tab, css(".order-note"))
}

test "New morning opens with the focus on the opponent, and Tab goes to the length of list" {
  rival = each(some(Rival.apprentice), some(Rival.baker), some(Rival.master), none)
  tab = open_match(:single, [game_a], rival: rival)
  run_morning(tab)
  for button in ["New morning", "Play again"] {
    tab.click(button)
    expect tab.is_focused(rival?.label else "A friend")
    tab.press("tab")
    expect tab.is_focused("Quiet Monday")
    tab.click("Cancel")
  }
}
