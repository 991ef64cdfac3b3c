// Helpers for the page tests.
import json
import test_tabs { BrowserTab, css, open_blank_tab, open_tab, wait }
import ./rules/batch { Baker }
import ./rules/deal { even_deal }
import ./rules/game { Move }
import ./rules/kitchen { Kitchen }
import ./rules/matches { Match, MatchLength }
import ./rules/morning { Morning }
import ./rules/recipes { Bread }
import ./rules/rival { Rival }
import ./rules/slots { Slot, Slots, clock_time }

// Each move is a batch and a start.
pub fn morning_of(
  blue: [Bread],
  red: [Bread],
  moves: [(Size, Slot)],
  rival: Rival? = none,
  first: Baker = :blue,
  kitchen: Kitchen = :empty,
) -> Morning {
  Morning {
    rival,
    deal: even_deal(blue, red) else panic("the page only loads an even deal"),
    first,
    moves: moves.map(((batch, start)) => Move { batch, start }),
    kitchen,
  }
}

// Opens the page on a morning that's saved by itself, as it was before there were matches.
pub fn open_morning(
  blue: [Bread],
  red: [Bread],
  moves: [(Size, Slot)],
  rival: Rival? = none,
  kitchen: Kitchen = :empty,
) -> BrowserTab {
  morning = morning_of(blue, red, moves, rival: rival, kitchen: kitchen)
  tab = open_tab("/")
  tab.store(:local, "round", json.encode(morning))
  tab.reload()
  tab
}

// It's blue's turn. The rye has to go into the oven from 4:10 to 4:30, for forty minutes, and the
// pita can go in from 4:20 to 4:50. Neither the sourdough nor the soda bread has been started.
pub fn open_standoff(rival: Rival? = none) -> BrowserTab {
  open_morning([:pita, :sourdough], [:rye, :soda], [(0, 1), (2, 0), (0, 6), (2, 4)], rival: rival)
}

pub fn prompt(tab: BrowserTab) -> List<Text> { tab.texts(css(".prompt strong, .prompt p")) }

// What a screen reader calls the one drawing that matches.
pub fn label_of(tab: BrowserTab, selector: Str) -> Text? {
  tab.attribute(css(selector), "aria-label")
}

// Nothing is left to book. Blue's pita is in the oven from 4:30 to 4:40, which has spoiled the rye,
// and red's soda bread is there from 5:00 to 5:30. Blue gave up the sourdough.
pub fn open_finished(rival: Rival? = none) -> BrowserTab {
  moves: List<(Size, Slot)> = [(0, 1), (2, 0), (0, 6), (2, 4), (0, 9), (3, 8), (1, 22), (3, 12)]
  open_morning([:pita, :sourdough], [:rye, :soda], moves, rival: rival)
}

// A booking such as "rye 4:10" is of that bread's next step.
fn move_for(booking: Str, breads: [Bread]) -> (Size, Slot) {
  (name, time) = booking.cut(' ')
  batch = breads.find_where(bread => bread.name == name) else panic("no bread in {booking}")
  start = Slots.whole_morning().list().first_where(slot => time == clock_time(slot))
    else panic("no time in {booking}")
  (batch, start)
}

// Two people have the first morning's lists.
pub fn open_after(bookings: [Text], kitchen: Kitchen = :empty) -> BrowserTab {
  breads: List<Bread> = [:sourdough, :brioche, :pita, :croissant, :rye, :pretzel]
  open_morning(breads[..3], breads[3..], bookings.map(it => move_for(it, breads)), kitchen: kitchen)
}

// The baker who opens makes 8 loaves of sourdough, and the other makes 7 croissants.
pub const game_a: List<Text> = [
  "sourdough 3:10", "pretzel 6:20", "pita 6:40", "croissant 4:40", "sourdough 4:40",
  "croissant 5:20", "sourdough 5:50", "rye 5:00", "brioche 5:30", "croissant 6:00",
  "croissant 6:40",
]

// The baker who opens makes 2 pitas, and the other makes 3 pretzels.
pub const game_b: List<Text> = [
  "sourdough 4:50", "rye 6:50", "brioche 5:50", "pretzel 3:40", "pita 3:30", "croissant 6:30",
  "pita 4:20", "pretzel 4:30", "pita 5:10", "pretzel 5:20",
]

// Nothing is left to book. Blue's sourdough makes 8 loaves, and Red's croissant makes 7.
pub fn open_close_finish() -> BrowserTab { open_after(game_a) }

pub fn open_saved(text: Str) -> BrowserTab {
  tab = open_blank_tab()
  tab.store(:local, "round", text)
  tab.visit("/")
  tab
}

// A match with the first morning's lists, after these bookings. They're made for any rival too, and
// each morning but the last is left. A pair always begins with the same lists.
pub fn match_after(length: MatchLength, mornings: [List<Text>], rival: Rival? = none) -> Match {
  lists = even_deal([:sourdough, :brioche, :pita], [:croissant, :rye, :pretzel])
    else panic("both make 16 loaves")
  opening = Morning { rival, deal: lists }
  var current = Match.single(opening).followed_by(opening, length)
  for index, bookings in mornings {
    if index > 0 {
      current = current.next_morning(0) else panic("the morning isn't over")
      if index % 2 == 0 { current = matches.with_lists(current, lists) }
    }

    for booking in bookings {
      seen = copy current
      (batch, start) = move_for(booking, seen.today.deal.blue + seen.today.deal.red)
      current.play(Move { batch, start }, seen)
    }
  }

  current
}

pub fn open_match(length: MatchLength, mornings: [List<Text>], rival: Rival? = none) -> BrowserTab {
  open_saved(json.encode(match_after(length, mornings, rival: rival)))
}

// Opens the page on a match whose earlier mornings are given as Blue's and Red's loaves.
pub fn open_match_at(length: MatchLength, earlier: [(Size, Size)], today: Morning) -> BrowserTab {
  open_saved(json.encode(matches.match_at(length, earlier, today)))
}

// Makes these bookings with the pointer.
pub fn book(tab: BrowserTab, bookings: [Text]) {
  for booking in bookings {
    (batch, start) = move_for(booking, Bread.all)
    tab.click(Bread.all[batch].label)
    tab.click(css("#start-{start}"))
  }
}

// Opens New morning, makes these choices and deals.
pub fn deal_new(tab: BrowserTab, choices: [Text]) {
  tab.click("New morning")
  for choice in choices { tab.click(choice) }
  tab.click("Deal the recipes")
}

// In New morning, chooses a special order.
pub fn choose_order(tab: BrowserTab, equipment: Str, from: Str, minutes: Int) {
  tab.click("Special order")
  tab.type("Equipment", equipment)
  tab.type("From", from)
  tab.type("For", "{minutes} minutes")
}

// Books the first start that's offered until nothing is left, and waits for any rival.
pub fn book_the_rest(tab: BrowserTab) {
  while not tab.is_visible("Run the morning") {
    if tab.is_disabled("Later") {
      wait(2s)
    } else {
      tab.click("Later")
      tab.click("Book it")
    }
  }
}

pub fn run_morning(tab: BrowserTab) {
  tab.click("Run the morning")
  tab.click("Skip")
}

pub const no_matches = "0 won, 0 lost, 0 tied"

// The records against Pip, Odile and Gaspard. It opens New morning to read them, and cancels.
pub fn records(tab: BrowserTab) -> List<Text> {
  tab.click("New morning")
  shown = tab.texts(css(".record"))
  tab.click("Cancel")
  shown.map(text => Text(text.strip_prefix("Your matches: ") else panic("no caption in {text}")))
}
