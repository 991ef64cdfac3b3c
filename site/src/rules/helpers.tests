import ./equipment { Station }
import ./game { Game, Move }
import ./kitchen { Kitchen, Order }
import ./recipes { Bread }
import ./slots { Slot, Slots, clock_time }

// The game after these moves, each of which is a batch and a start.
pub fn played(blue: [Bread], red: [Bread], moves: [(Size, Slot)]) -> Game {
  var game = Game(blue, red)
  for (batch, start) in moves {
    game.play(Move { batch, start }) catch _ { panic("batch {batch} can't start at {start}") }
  }

  game
}

pub fn special_order(station: Station, from: Str, minutes: Int) -> Kitchen {
  start = Slots.whole_morning().list().first_where(slot => clock_time(slot) == from)
    else panic("no slot begins at {from}")
  :special_order(Order { station, start, length: minutes / 10 })
}

pub fn every_special_order() -> List<Kitchen> {
  var found = List<Kitchen>()
  for station in Station.all {
    for start in 0..24 {
      for length in 1..=min(12, 24 - start) {
        found.push(:special_order(Order { station, start, length }))
      }
    }
  }

  found
}
