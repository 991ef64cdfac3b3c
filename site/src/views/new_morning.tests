import test_tabs { BrowserTab, css, open_tab, wait }
import ../layout { is_in_dialog }
import ../pages { choose_order, game_a, game_b, open_match, open_standoff, run_morning }
import ../rules/rival { Rival }

with test_tabs

test "a new morning has the rival and the number of recipes that were chosen" {
  tab = open_standoff()
  tab.click("New morning")
  tab.click("Gaspard")
  tab.click("Market day")
  tab.click("Deal the recipes")
  expect tab.texts(css(".baker-card h2")) == ["You", "Gaspard"]
  expect tab.count(css(".recipe")) == 10 and tab.count(css(".block")) == 0
}

test "a choice that's canceled changes nothing, and isn't remembered" {
  tab = open_standoff(rival: :baker)
  tab.click("New morning")
  expect tab.is_visible("This ends the game you’re in.")
  tab.click("Pip")
  tab.click("Cancel")
  expect tab.count(css(".block")) == 4
  tab.click("New morning")
  expect tab.is_checked(css("input[aria-label=Odile]"))
}

// What New morning says that a deal would end.
fn warnings(tab: BrowserTab) -> List<Text> {
  tab.click("New morning")
  shown = tab.texts(css("form > small"))
  tab.click("Cancel")
  shown
}

test "New morning warns of ending a single morning from its first booking until its last" {
  tab = open_match(:single, [])
  expect warnings(tab).is_empty()
  pages.book(tab, game_a[..1])
  expect warnings(tab) == ["This ends the game you’re in."]
  pages.book(tab, game_a[1..])
  expect warnings(tab).is_empty()
}

test "New morning doesn't warn of ending a single morning in which only the rival has booked" {
  tab = open_match(:single, [game_a], rival: :apprentice)
  run_morning(tab)
  tab.click("Swap lists")
  wait(5s)
  expect tab.count(css(".block")) == 1 and tab.count(css(".block.baker-red")) == 1
  expect warnings(tab).is_empty()
}

test "New morning warns of ending a match from its deal until its last booking" {
  (mornings, is_under_way): (List<List<Text>>, Bool) = each(
    ([], true),
    ([game_a], true),
    ([game_a, []], true),
    ([game_a, game_b[..9].list()], true),
    ([game_a, game_b], false),
  )
  tab = open_match(:two, mornings)
  if tab.is_visible("Run the morning") { run_morning(tab) }
  tab.click("New morning")
  expect tab.is_visible("This ends the match you’re in.") == is_under_way

  tab.click("Deal the recipes")
  expect tab.count(css(".scoreboard")) == 0
}

test "a rival that was thinking doesn't move in the new morning" {
  tab = open_standoff(rival: :baker)
  tab.click("Start at 4:20")
  tab.click("New morning")
  tab.click("A friend")
  tab.click("Deal the recipes")
  wait(5s)
  expect tab.texts(css(".baker-card h2")) == ["Blue", "Red"] and tab.count(css(".block")) == 0
}

fn open_third_morning() -> BrowserTab {
  tab = open_match(:four, [game_a, game_b, ["sourdough 3:00", "rye 3:20"]], rival: :master)
  tab.resize(1366, 650)
  tab
}

fn expect_third_morning(tab: BrowserTab) {
  expect tab.texts(css(".scoreboard h2, .totals b")) == ["Morning 3 of 4", "You 11", "Gaspard 9"]
  expect tab.count(css(".block")) == 2
}

test "Enter on a choice leaves the dialog open, and the match as it was" {
  tab = open_third_morning()
  tab.click("New morning")
  for choice in ["Gaspard", "Quiet Monday"] { tab.press_in(choice, "enter") }
  tab.click("Special order")
  for choice in ["Special order", "Equipment", "From", "For", "One morning"] {
    tab.press_in(choice, "enter")
  }

  tab.click("Cancel")
  tab.reload()
  expect_third_morning(tab)
}

test "Enter twice on New morning leaves the dialog open, and the match as it was" {
  tab = open_third_morning()
  tab.press_in("New morning", "enter")
  tab.press("enter")
  expect tab.is_visible("Deal the recipes")
  expect_third_morning(tab)
}

const keys: List<Text> = [
  "enter", "shift+enter", "ctrl+enter", "alt+enter", "meta+enter", "space", "left", "down", "u",
]

// This goes by the tab order, so it also tries any control that's added to the dialog.
test "no key on any other control than Deal the recipes changes the game" {
  set_time_limit(120s)
  tab = if each(false, true) { open_tab("/") } else { open_match(:four, [game_a, game_b, []]) }
  saved = tab.stored(:local, "round")
  for key in keys {
    tab.click("New morning")
    tab.click("Special order")
    tab.focus(css("[name=rival]:checked"))
    while not tab.is_focused("Cancel") {
      tab.press(key)
      if tab.count(css("select:open")) > 0 { tab.press("enter") }
      expect tab.count(css("dialog")) == 1 and tab.stored(:local, "round") == saved
      tab.press("tab")
    }

    tab.press(key)
    expect tab.stored(:local, "round") == saved
    tab.reload()
  }
}

test "Deal the recipes deals at a click, a tap, Enter or Space" {
  tab = open_standoff()
  tab.click("New morning")
  match each("click", "tap", "enter", "space") {
    "click" => tab.click("Deal the recipes")
    "tap" => tab.tap("Deal the recipes")
    key => tab.press_in("Deal the recipes", key)
  }

  expect tab.count(css("dialog, .block")) == 0
}

fn tab_to_deal(tab: BrowserTab) {
  while not tab.is_focused("Deal the recipes") { tab.press("tab") }
}

const match_warning = "This ends the match you’re in."

test "tabbing to Deal the recipes shows the warning, and Enter then deals once" {
  (width, height) = each((1366, 650), (390, 800))
  tab = open_third_morning()
  tab.resize(width, height)
  tab.press_in("New morning", "enter")
  tab_to_deal(tab)
  expect is_in_dialog(tab, css("small", text: match_warning))

  tab.key_down("enter")
  dealt = tab.stored(:local, "round")
  for _ in 0..3 { tab.key_repeat("enter") }
  tab.key_up("enter")
  expect tab.count(css("dialog, .scoreboard, .block")) == 0 and tab.stored(:local, "round") == dealt
}

test "in any window, every warning is in sight along with Deal the recipes" {
  set_time_limit(120s)
  (width, height) = each((1366, 650), (1280, 400), (740, 400), (390, 800), (360, 640))
  tab = open_third_morning()
  tab.resize(width, height)
  tab.click("New morning")
  tab.click("Market day")
  choose_order(tab, "Mixer", "3:00", 120)
  tab.focus("Gaspard")
  tab_to_deal(tab)
  expect is_in_dialog(tab, "Deal the recipes")
    and is_in_dialog(tab, css("small", text: match_warning))
  expect tab.count(css(".order-note small")) == 2 and is_in_dialog(tab, css(".order-note"))
}

test "New morning opens with the focus on the opponent, and Tab goes to the length of list" {
  rival = each(some(Rival.apprentice), some(Rival.baker), some(Rival.master), none)
  tab = open_match(:single, [game_a], rival: rival)
  run_morning(tab)
  for button in ["New morning", "Play again"] {
    tab.click(button)
    expect tab.is_focused(rival?.label else "A friend")
    tab.press("tab")
    expect tab.is_focused("Quiet Monday")
    tab.click("Cancel")
  }
}
