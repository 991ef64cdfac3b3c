// How the page chooses a booking. It goes by everyone's windows: the narrower that a batch's are,
// the likelier it is to be shut out. So it looks for bookings that keep its own windows wide and
// squeeze the other baker's. It only proposes a move, which the game then checks.
import random { Rng }
import ./batch { Baker, Batch }
import ./equipment { FreeTime }
import ./game { Game, Move }

// `depth` is how many bookings a rival looks ahead, and `whim` is how far it may misjudge one, in
// hundredths of a loaf.
pub table Rival | label: Str | depth: Int | whim: Int {
  apprentice    | "Pip"      | 1          | 150
  baker         | "Odile"    | 3          | 40
  master        | "Gaspard"  | 6          | 4
}

// Only the most promising moves are followed up.
const first_moves_tried = 14
const replies_tried = 4

const unbeatable = 1_000_000

// No list of batches is long enough to lead by more, which shows that the search can't overflow.
const lead_limit = 1 << 60

// A guess, in percent, that a step will get booked, when its window has this many starts beyond
// what a single ten-minute job could cover.
table chance_of_step(spare_starts: Int) -> Int {
  ..=0  => 70
  1     => 78
  2     => 83
  3..=5 => 87
  else  => 90
}

// What a batch is likely to bring in, in hundredths of a loaf.
fn prospect(batch: Batch, free_time: FreeTime) -> Int {
  claim 0 <= result <= batch.recipe.loaves * 100

  var worth: Int = batch.recipe.loaves * 100
  for index in batch.starts.size..batch.recipe.steps.size {
    starts = batch.window(free_time, index).count()
    if starts == 0 { return 0 }
    worth = worth * chance_of_step(starts - batch.recipe.steps[index].length) / 100
  }

  worth
}

// How far ahead this baker seems to be.
fn lead(game: Game, baker: Baker) -> Int {
  claim -lead_limit <= result <= lead_limit

  game.batches.sum(batch => {
    worth = prospect(batch, game.free_time)
    if batch.baker == baker { worth } else { -worth }
  })
}

data Option { move: Move, next: Game, lead: Int }

// The moves that look best at a glance to the baker whose turn it is.
fn shortlist(game: Game, mover: Baker, count: Size) -> List<Option> {
  claim every option in result { game.is_legal(option.move) }
  claim result.is_empty() == (count == 0 or game.turn() is none)

  var options = game.moves().filter_map(move => {
    next = try game.after(move)
    Option { move, lead: lead(next, mover), next }
  })

  prove options.is_empty() == (game.turn() is none)
  options.sort_by(option => -option.lead)
  options.truncate(count)
  options
}

// The baker's lead after `depth` more bookings, by minimax. A line is dropped as soon as it's known
// to end outside `floor` and `ceiling`, since one baker or the other would avoid it.
fn look_ahead(game: Game, baker: Baker, depth: Size, floor: Int, ceiling: Int) -> Int {
  claim min(min(floor, ceiling), -lead_limit) <= result <= max(max(floor, ceiling), lead_limit)
  decreases depth

  mover = game.turn() else return lead(game, baker)
  if depth == 0 { return lead(game, baker) }

  var low = floor, high = ceiling
  for option in shortlist(game, mover, if depth == 1 { 1 } else { replies_tried }) {
    outcome = look_ahead(option.next, baker, depth - 1, low, high)
    if mover == baker { low = max(low, outcome) } else { high = min(high, outcome) }
    if low >= high { break }
  }

  if mover == baker { low } else { high }
}

// The rival's move for whoever has the turn. It's none once the game is over.
pub fn Rival.choose(self, game: Game, edit rng: Rng) -> Move? {
  // A rival is never left thinking: while the game is on, it comes back with a move that's
  // accepted.
  claim (result is none) == (game.turn() is none)
  claim if result is some(move) { game.is_legal(move) }
  claim terminates
  claim never panics except ["deep recursion"]

  baker = try game.turn()
  var best: Move? = none, best_score = -unbeatable
  for option in shortlist(game, baker, first_moves_tried) {
    whim = rng.below(@whim)
    score = whim + look_ahead(option.next, baker, @depth - 1, best_score - whim, unbeatable)
    if best is none or score > best_score { (best, best_score) = (option.move, score) }
  }

  best
}
