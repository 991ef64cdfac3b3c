// The game that's being played.
import ../rules/game { Game, Move }

pub var game = Game([:sourdough, :brioche, :pita], [:croissant, :rye, :pretzel])

pub fn book(move: Move) {
  if @game.after(move) is some(next) { @game = next }
}
