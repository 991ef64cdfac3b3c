// The booking that a person is about to make: the batch in hand, and the start that they're trying.
import ../rules/game { Game, Move }
import ../rules/outlook { Effect }
import ../rules/slots { Slot }
import ./session

var picked: Size? = none
var tried: Move? = none
var is_pointed_at = false

live moves: List<Move> = if session.is_persons_turn { session.game.moves() } else { [] }

pub fn can_pick(position: Size) -> Bool { @moves.any(move => move.batch == position) }

// Some batch is always in hand, so that there's always somewhere to click.
pub live batch: Size? = if @picked is some(picked) and can_pick(picked) {
  picked
} else {
  @moves.first()?.batch
}

pub live starts: List<Slot> = @moves.filter(move => move.batch == @batch).map(move => move.start)

// A move that's being tried, with what it would do and the game that it would lead to.
pub data Trial { move: Move, effect: Effect, game: Game }

fn try_out(game: Game, move: Move) -> Trial? {
  Trial { move, effect: try outlook.effect_of(game, move), game: try game.after(move) }
}

pub live trial: Trial? = if @tried is some(move) and move.batch == @batch {
  try_out(session.game, move)
} else {
  none
}

// The recipes' rows show the game as it would be, so that a booking can be judged before it's made.
pub live shown_game: Game = @trial?.game else session.game

task forget_trial {
  restart on session.morning

  clear()
}

fn clear() { @tried = none }

pub fn pick(position: Size) {
  @picked = position
  clear()
}

pub fn pick_next() {
  current = @batch else return
  pick((@moves.first_where(move => move.batch > current) else @moves[0]).batch)
}

// Tries the booking that the best of the rivals would make.
pub fn take_hint() {
  move = session.choice_of(:master) else return
  pick(move.batch)
  try_start(move.start)
}

pub fn try_start(start: Slot) {
  position = @batch else return
  @tried = Move { batch: position, start }
  @is_pointed_at = false
}

pub fn point_at(start: Slot) {
  try_start(start)
  @is_pointed_at = true
}

// A start that was chosen in some other way stays when the pointer leaves.
pub fn point_away() {
  if @is_pointed_at { clear() }
}

pub type Direction = earlier | later

// Tries the next start in this direction, or the first one if none is being tried.
pub fn nudge(direction: Direction) {
  found = match (@trial?.move.start, direction) {
    (none, _) => @starts.first()
    (some(now), :earlier) => @starts.last_where(start => start < now)
    (some(now), :later) => @starts.first_where(start => start > now)
  }

  if found is some(start) { try_start(start) }
}

pub fn confirm() {
  move = @trial?.move else return
  clear()
  session.book(move)
}
