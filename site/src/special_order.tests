// A special order, from New morning's choices to the end of its game.
import test_tabs { BrowserTab, css, open_tab }
import ./pages { choose_order, label_of, run_morning }

with test_tabs

// What Equipment, From and For show.
fn shown_order(tab: BrowserTab) -> List<Text> {
  var shown = List<Text>()
  for index, field in ["Equipment", "From", "For"] {
    option = ".order label:nth-child({index + 1}) option[value='{tab.value(field)}']"
    shown.append(tab.texts(css(option)))
  }

  shown
}

fn expect_only_job(tab: BrowserTab, station: Str, times: Str) {
  expect tab.count(css(".job")) == 1
  expect tab.texts(css(".station-{station} :is(.job span, .job-key)")) == ["Special order"]
  expect label_of(tab, ".station-{station} .job") == "Special order: the shop’s job {times}"
}

fn warnings(tab: BrowserTab) -> List<Text> { tab.texts(css("dialog [role=alert]")) }

test "the three choices show only while Special order is chosen, and offer every order" {
  tab = open_tab("/")
  tab.click("New morning")
  expect tab.count(css("select")) == 0
  tab.click("Special order")
  expect shown_order(tab) == ["Oven", "5:00", "30 minutes"]

  options = tab.texts(css("option"))
  expect options[..3] == ["Mixer", "Bench", "Oven"]
  expect options[3..27] == List.filled_by(24, i => "{3 + i / 6}:{i % 6}0")
  expect options[27..] == List.filled_by(12, i => "{i + 1}0 minutes")

  // An order that can't be dealt doesn't hold up another kitchen.
  choose_order(tab, "Oven", "6:50", 120)
  tab.click("Cold oven")
  expect tab.count(css("select")) == 0 and warnings(tab).is_empty()
  tab.click("Deal the recipes")
  expect tab.texts(css(".job")) == ["Warming up"]
}

test "the three choices outlast a look at another kitchen, but not Cancel" {
  too_late: List<Text> = ["The order has to be finished by 7:00."]
  tab = open_tab("/")
  tab.click("New morning")
  choose_order(tab, "Bench", "6:50", 20)
  expect warnings(tab) == too_late

  for choice in ["Cold oven", "Special order"] { tab.click(choice) }
  expect shown_order(tab) == ["Bench", "6:50", "20 minutes"] and warnings(tab) == too_late

  for button in ["Cancel", "New morning", "Special order"] { tab.click(button) }
  expect shown_order(tab) == ["Oven", "5:00", "30 minutes"] and warnings(tab).is_empty()
}

test "the order is dealt as its kitchen's only job, and the played morning shows it at its time" {
  tab = open_tab("/")
  pages.deal_new(tab, ["A friend", "Special order"])
  expect_only_job(tab, "oven", "5:00–5:30")
  expect tab.count(css(".block")) == 0 and tab.count(css(".prompt.baker-blue")) == 1
  expect tab.is_disabled("Undo")

  pages.book_the_rest(tab)
  tab.click("Run the morning")
  for slot in 11..=15 {
    tab.type("Time of the morning", "{slot}")
    expect tab.texts(css(".job-sign.station-oven"))
      == List<Text>.filled(Int(12 <= slot < 15), "Special order")
  }
}

test "an order that runs past 7:00 isn't dealt, and one that ends then is" {
  tab = pages.open_standoff()
  saved = tab.stored(:local, "round")
  tab.click("New morning")
  choose_order(tab, "Oven", "6:40", 30)
  expect warnings(tab) == ["The order has to be finished by 7:00."]
  tab.click("Deal the recipes")
  expect tab.is_focused("For")
  tab.click("Cancel")
  expect tab.stored(:local, "round") == saved
  expect tab.count(css(".block")) == 4 and tab.count(css(".job")) == 0

  tab.click("New morning")
  choose_order(tab, "Oven", "6:30", 30)
  expect warnings(tab).is_empty()
  tab.click("Deal the recipes")
  expect_only_job(tab, "oven", "6:30–7:00")
}

test "the order outlasts Swap lists and a reload, and a second tab has it too" {
  tab = open_tab("/")
  tab.click("New morning")
  tab.click("A friend")
  choose_order(tab, "Mixer", "3:00", 10)
  tab.click("Deal the recipes")
  pages.book_the_rest(tab)
  run_morning(tab)
  tab.click("Swap lists")
  tab.reload()
  for it in [tab, open_tab("/")] {
    expect_only_job(it, "mixer", "3:00–3:10")
    expect it.count(css(".block")) == 0
    it.click("New morning")
    expect it.is_checked("Empty") and it.is_checked("One morning")
    it.click("Special order")
    expect shown_order(it) == ["Mixer", "3:00", "10 minutes"]
  }
}

// Plays a match of four on Market day against Pip, and returns the lists of each morning.
fn play_match(tab: BrowserTab, station: Str, times: Str) -> List<List<Text>> {
  for button in ["Pip", "Market day", "Match of 4", "Deal the recipes"] { tab.click(button) }
  var lists = List<List<Text>>()
  for morning in 1..=4 {
    expect tab.texts(css(".scoreboard :is(h2, .kitchen)"))
      == ["Morning {morning} of 4", "Kitchen: Special order"]
    expect_only_job(tab, station, times)
    expect tab.count(css(".baker-blue .recipe")) == 5 and tab.count(css(".baker-red .recipe")) == 5
    expect tab.count(css(".is-spoiled")) == 0
    lists.push(tab.texts(css(".title strong")))

    pages.book_the_rest(tab)
    run_morning(tab)
    if morning < 4 { tab.click("Next morning") }
  }

  lists
}

test "a match keeps its order, deals afresh for each pair, and counts on the record" {
  set_time_limit(120s)
  tab = open_tab("/")
  tab.click("New morning")
  choose_order(tab, "Oven", "3:00", 120)
  expect tab.count(css(".order-note small")) == 0
  expect Set.of(play_match(tab, "oven", "3:00–5:00")).size == 4

  record = pages.records(tab)[0]
  expect record is "1 won, 0 lost, 0 tied" | "0 won, 1 lost, 0 tied" | "0 won, 0 lost, 1 tied"
}

test "a recipe that the order leaves no room for is named, and isn't dealt on any morning" {
  set_time_limit(120s)
  tab = open_tab("/")
  tab.click("New morning")
  choose_order(tab, "Oven", "4:30", 120)
  expect tab.texts(css(".order-note small"))
    == ["The order leaves no room for rye and sourdough, which won’t be dealt."]
  for breads in play_match(tab, "oven", "4:30–6:30") {
    expect not breads.has("Rye") and not breads.has("Sourdough")
  }
}

test "an order isn't dealt if the recipes that fit can't make the lists, but shorter lists are" {
  tab = pages.open_standoff()
  saved = tab.stored(:local, "round")
  tab.click("New morning")
  choose_order(tab, "Mixer", "3:00", 120)
  for button in ["Market day", "Deal the recipes"] { tab.click(button) }
  expect warnings(tab) == [
    "The other recipes can’t make two even lists of 5. Choose shorter lists, or change the order.",
  ]
  expect tab.stored(:local, "round") == saved

  tab.click("Busy Friday")
  expect warnings(tab).is_empty()
  tab.click("Deal the recipes")
  expect_only_job(tab, "mixer", "3:00–5:00")
  expect tab.count(css(".recipe")) == 8 and tab.count(css(".is-spoiled")) == 0
}

test "an order can be chosen and dealt with the keys alone" {
  tab = open_tab("/")
  tab.click("New morning")
  tab.focus("Empty")
  for key in ["right", "right", "right", "right"] { tab.press(key) }
  for key in ["tab", "up", "tab", "down", "tab", "down", "down"] { tab.press(key) }
  for key in ["tab", "tab", "tab", "enter"] { tab.press(key) }
  expect_only_job(tab, "bench", "5:10–6:00")
}

test "on a phone, Special order has a row to itself" {
  tab = open_tab("/")
  tab.resize(390, 800)
  tab.click("New morning")
  expect tab.bounding_box("Special order").width > 2.0 * tab.bounding_box("Wedding cake").width
}

test "on a phone, the three choices and Deal the recipes are reached without scrolling sideways" {
  tab = open_tab("/")
  tab.resize(390, 800)
  tab.click("New morning")
  choose_order(tab, "Mixer", "6:50", 120)
  expect not tab.overflows_horizontally(css("html, dialog, form"))
  for control in ["Equipment", "From", "For", "Deal the recipes"] {
    tab.focus(control)
    box = tab.bounding_box(control)
    expect 0.0 <= box.x and box.x + box.width <= 390.0
    expect 0.0 <= box.y and box.y + box.height <= 800.0
  }

  tab.click("Deal the recipes")
  expect 0.0 <= tab.bounding_box(css("dialog [role=alert]")).y <= 760.0
}
