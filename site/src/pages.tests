// Helpers for the page tests.
import json
import test_tabs { BrowserTab, css, open_tab, wait }
import ./rules/deal { even_deal }
import ./rules/game { Move }
import ./rules/recipes { Bread }
import ./rules/rival { Rival }
import ./rules/round { Round }
import ./rules/shop { Setup }
import ./rules/slots { Slot, Slots, clock_time }

// Opens the page on a saved round. Each move is a batch and a start.
pub fn open_round(
  blue: [Bread],
  red: [Bread],
  moves: [(Size, Slot)],
  rival: Rival? = none,
  setup: Setup = :empty,
) -> BrowserTab {
  round = Round {
    rival,
    deal: even_deal(blue, red) else panic("the page only loads an even deal"),
    moves: moves.map(((batch, start)) => Move { batch, start }),
    setup,
  }

  tab = open_tab("/")
  tab.store(:local, "round", json.encode(round))
  tab.reload()
  tab
}

// It's blue's turn. The rye has to go into the oven from 4:10 to 4:30, for forty minutes, and the
// pita can go in from 4:20 to 4:50. Neither the sourdough nor the soda bread has been started.
pub fn open_standoff(rival: Rival? = none) -> BrowserTab {
  open_round([:pita, :sourdough], [:rye, :soda], [(0, 1), (2, 0), (0, 6), (2, 4)], rival: rival)
}

pub fn prompt(tab: BrowserTab) -> List<Text> { tab.texts(css(".prompt strong, .prompt p")) }

// What a screen reader calls the one drawing that matches.
pub fn label_of(tab: BrowserTab, selector: Str) -> Text? {
  tab.attribute(css(selector), "aria-label")
}

// Nothing is left to book. Blue's pita is in the oven from 4:30 to 4:40, which has spoiled the rye,
// and red's soda bread is there from 5:00 to 5:30. Blue gave up the sourdough.
pub fn open_finished(rival: Rival? = none) -> BrowserTab {
  moves: List<(Size, Slot)> = [(0, 1), (2, 0), (0, 6), (2, 4), (0, 9), (3, 8), (1, 22), (3, 12)]
  open_round([:pita, :sourdough], [:rye, :soda], moves, rival: rival)
}

// Two people have the first round's lists. A booking such as "rye 4:10" is of that bread's next
// step.
pub fn open_after(bookings: [Text], setup: Setup = :empty) -> BrowserTab {
  breads: List<Bread> = [:sourdough, :brioche, :pita, :croissant, :rye, :pretzel]
  var moves = List<(Size, Slot)>()
  for booking in bookings {
    (name, time) = booking.cut(' ')
    batch = breads.find_where(bread => bread.name == name) else panic("no bread in {booking}")
    start = Slots.whole_morning().list().first_where(slot => time == clock_time(slot))
      else panic("no time in {booking}")
    moves.push((batch, start))
  }

  open_round(breads[..3], breads[3..], moves, setup: setup)
}

// Nothing is left to book. Blue's sourdough makes 8 loaves, and Red's croissant makes 7.
pub fn open_close_finish() -> BrowserTab {
  open_after([
    "sourdough 3:10", "pretzel 6:20", "pita 6:40", "croissant 4:40", "sourdough 4:40",
    "croissant 5:20", "sourdough 5:50", "rye 5:00", "brioche 5:30", "croissant 6:00",
    "croissant 6:40",
  ])
}

// Opens New morning, makes these choices and deals.
pub fn deal_new(tab: BrowserTab, choices: [Text]) {
  tab.click("New morning")
  for choice in choices { tab.click(choice) }
  tab.click("Deal the recipes")
}

// Books the first start that's offered until nothing is left, and waits for any rival.
pub fn book_the_rest(tab: BrowserTab) {
  while not tab.is_visible("Run the morning") {
    if tab.is_disabled("Later") {
      wait(2s)
    } else {
      tab.click("Later")
      tab.click("Book it")
    }
  }
}

pub fn run_morning(tab: BrowserTab) {
  tab.click("Run the morning")
  tab.click("Skip")
}
