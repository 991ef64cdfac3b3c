// A morning is kept as who plays, their lists, the kitchen and the moves so far. Its `Game` is
// rebuilt from those.
import json { Json }
import ./batch { Baker }
import ./deal { Deal }
import ./game { Game, Move }
import ./kitchen { Kitchen }
import ./outlook { Effect, is_lost }
import ./rival { Rival }

// The rival plays red. If there's none, two people share the screen.
pub data Morning {
  rival: Rival?,
  deal: Deal,
  first: Baker = :blue,
  moves: List<Move> = [],
  kitchen: Kitchen = :empty,
}

// Saved games have always called the kitchen "setup".
pub Morning is Json { kitchen as "setup" }

// A special order is read just as it was written.
pub proof fn the_kitchen_reads_back(morning: Morning) {
  claim json.try_decode<Morning>(json.encode(morning))?.kitchen == morning.kitchen
}

// `effects` has what each move did, in order.
pub data Replay { game: Game, effects: List<Effect> }

spec fn are_still_lost(effects: [Effect], game: Game) -> Bool {
  every effect in effects {
    every position in effect.spoiled { is_lost(game, position) }
  }
}

// The game after the first `count` moves. It's none if one of those isn't allowed, or if a batch
// would start the morning spoiled.
spec fn Morning.game_after(self, count: Int) -> Game? {
  require 0 <= count <= @moves.size
  decreases count

  if count == 0 {
    if not @deal.fits(@kitchen) { return none }
    return Game(@deal.blue, @deal.red, first: @first, kitchen: @kitchen)
  }

  (try @game_after(count - 1)).after(@moves[count - 1])
}

pub spec fn Morning.replays(self) -> Bool { @game_after(@moves.size) is not none }

// It's none if the lists don't fit the kitchen, or one of the moves isn't allowed.
pub fn Morning.replay(self) -> Replay? {
  claim identical(result?.game, @game_after(@moves.size))
  claim if result is some(replay) { replay.effects.size == @moves.size }
  claim if result is some(replay) { replay.game.kitchen == @kitchen }

  // No batch starts a morning spoiled, and lists that fit can always be played.
  claim if @moves.is_empty() { (result is not none) == @deal.fits(@kitchen) }
  claim if @moves.is_empty() and result is some(replay) {
    every batch in replay.game.batches { not batch.is_spoiled(replay.game.free_time) }
  }

  // A batch that any move is said to have spoiled still has no plan, so its epitaph stays true.
  claim if result is some(replay) { are_still_lost(replay.effects, replay.game) }

  proof a_refused_move_ends_the_replay(self, 0, @moves.size)
  if not @deal.fits(@kitchen) { return none }

  var game = Game(@deal.blue, @deal.red, first: @first, kitchen: @kitchen), effects = List<Effect>()
  for count, move in @moves {
    invariant effects.size == count and are_still_lost(effects, game)
    invariant identical(some(game), @game_after(count))

    proof a_refused_move_ends_the_replay(self, count + 1, @moves.size)
    prove every position: Size {
      if is_lost(game, position) and game.after(move) is some(next) { is_lost(next, position) }
    } by {
      outlook.spoiled_for_good(game, move, position)
    }

    effects.push(try outlook.effect_of(game, move))
    game.play(move) catch _ { return none }
  }

  Replay { game, effects }
}

proof fn a_refused_move_ends_the_replay(morning: Morning, count: Int, later: Int) {
  require 0 <= count <= later <= morning.moves.size
  claim if morning.game_after(count) is none { morning.game_after(later) is none }
  decreases later

  if later > count { a_refused_move_ends_the_replay(morning, count, later - 1) }
}

// The move is dropped if the rules don't allow it.
pub fn Morning.play(edit self, move: Move) {
  spec is_taken = old (@replay() is some(replay) and replay.game.is_legal(move))
  claim @moves == if is_taken { old @moves + [move] } else { old @moves }
  claim identical(self, Morning { ..old self, moves: @moves })
  claim if old @replays() { @replays() }

  if @replay() is some(replay) and replay.game.allows(move) { @moves.push(move) }
}

// Each baker's loaves in one morning.
pub data Score { blue: Size, red: Size }

pub fn Score.of(self, baker: Baker) -> Size {
  if baker == :blue { @blue } else { @red }
}

// It's none until the morning's last booking.
pub fn Morning.score(self) -> Score? {
  claim match @game_after(@moves.size) {
    some(game) if game.turn() is none =>
      result is some(score) and score.blue == game.loaves(:blue) and score.red == game.loaves(:red)
    else => result is none
  }

  // Only lists that fit their kitchen can have been played.
  claim if result is not none { @deal.fits(@kitchen) }

  proof a_refused_move_ends_the_replay(self, 0, @moves.size)
  game = (try @replay()).game
  if game.turn() is not none { return none }
  Score { blue: game.loaves(:blue), red: game.loaves(:red) }
}

pub fn Morning.is_person(self, baker: Baker) -> Bool { baker == :blue or @rival is none }

// The morning as it was before the last move that a person made, or none if they've made none.
pub fn Morning.undone(self) -> Morning? {
  claim if result is some(earlier) {
    earlier.moves.size < @moves.size
      and earlier == Morning { ..self, moves: @moves[..earlier.moves.size] }
      and earlier.replays()
      and earlier.score() is none
  }

  replay = try @replay()
  last = try replay.effects.find_last_where(effect => @is_person(effect.booking.baker))
  earlier = Morning { ..self, moves: @moves[..last] }

  // The move that's taken back was allowed, so the game wasn't over before it.
  proof a_refused_move_ends_the_replay(self, last + 1, @moves.size)
  prove @game_after(last) is some(game) and game.is_legal(@moves[last]) and game.turn() is not none

  earlier
}

// The same morning from the other side: each baker gets the other's list, and the other goes first.
pub fn Morning.swapped(self) -> Morning {
  claim result.kitchen == @kitchen
  claim result.replays() == @deal.fits(@kitchen)

  Morning { ..self, deal: @deal.swapped(), first: @first.other(), moves: [] }
}
