// The booking that a person is about to make.
import ../rules/game { Move }
import ../rules/slots { Slot }
import ./session

var picked: Size? = none

live moves: List<Move> = if session.is_persons_turn { session.game.moves() } else { [] }

pub fn can_pick(batch: Size) -> Bool { @moves.any(move => move.batch == batch) }

// Some batch is always in hand, so that there's always somewhere to click.
pub live batch: Size? = if @picked is some(picked) and can_pick(picked) {
  picked
} else {
  @moves.first()?.batch
}

pub live starts: List<Slot> = @moves.filter(move => move.batch == @batch).map(move => move.start)

pub fn pick(position: Size) { @picked = position }

pub fn book_at(slot: Slot) {
  position = @batch else return
  session.book(Move { batch: position, start: slot })
}
