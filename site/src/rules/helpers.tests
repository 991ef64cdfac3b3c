import ./game { Game, Move }
import ./recipes { Bread }
import ./slots { Slot }

// The game after these moves, each of which is a batch and a start.
pub fn played(blue: [Bread], red: [Bread], moves: [(Size, Slot)]) -> Game {
  var game = Game(blue, red)
  for (batch, start) in moves {
    game.play(Move { batch, start }) catch _ { panic("batch {batch} can't start at {start}") }
  }

  game
}
