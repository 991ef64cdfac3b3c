// A game is the two bakers' batches and the kitchen that they share.
import ./batch { Baker, Batch, has_room }
import ./equipment { FreeTime, Station }
import ./kitchen { Kitchen }
import ./recipes { Bread, Step }
import ./slots { Slot, Slots, slot_count }

// Books the next step of the batch at this position.
pub data Move { batch: Size, start: Slot }
pub type IllegalMove {}

pub type Game {
  pub readonly batches: List<Batch>,
  pub readonly kitchen: Kitchen,
  pub readonly free_time: FreeTime,
  // Whose turn it would be if both still had something to book.
  due: Baker,
}
  // Two bookings never share a slot on the same equipment.
  claim every a, one in @batches {
    every b, other in @batches {
      every i in 0..one.starts.size {
        every j in 0..other.starts.size { (a, i) == (b, j) or are_apart(one, i, other, j) }
      }
    }
  }
  // Every booking is over by the time that the shop opens.
  claim every batch in @batches {
    every i in 0..batch.starts.size { end_of(batch, i) <= slot_count }
  }
  // No booking overlaps one of the shop's jobs.
  claim every station: Station {
    every slot in 0..slot_count {
      not (@kitchen.takes(station, slot)
        and any batch in @batches { occupies(batch, station, slot) })
    }
  }
  // The equipment is free at just the times that neither the shop nor a baker has booked.
  claim every station: Station {
    every slot in 0..slot_count {
      @free_time.free(station).has(slot)
        == not (@kitchen.takes(station, slot)
          or any batch in @batches { occupies(batch, station, slot) })
    }
  }

spec fn end_of(batch: Batch, index: Int) -> Int {
  require 0 <= index < batch.starts.size

  batch.starts[index] + batch.recipe.steps[index].length
}

spec fn are_apart(one: Batch, i: Int, other: Batch, j: Int) -> Bool {
  require 0 <= i < one.starts.size and 0 <= j < other.starts.size

  is_clear_of(one.recipe.steps[i], one.starts[i], other, j)
}

// Whether a step that began at `start` would keep off this booking of the batch.
spec fn is_clear_of(step: Step, start: Int, batch: Batch, index: Int) -> Bool {
  require 0 <= index < batch.starts.size

  step.task.station != batch.recipe.steps[index].task.station
    or start + step.length <= batch.starts[index]
    or end_of(batch, index) <= start
}

spec fn occupies(batch: Batch, station: Station, slot: Int) -> Bool {
  any i in 0..batch.starts.size {
    batch.recipe.steps[i].task.station == station and batch.starts[i] <= slot < end_of(batch, i)
  }
}

// Each booking on a special order's equipment is over before the order, or begins after it.
pub proof fn no_booking_overlaps_the_order(game: Game, position: Size, index: Size) {
  require position < game.batches.size and index < game.batches[position].starts.size
  claim if game.kitchen is :special_order(order) {
    batch = game.batches[position]
    batch.recipe.steps[index].task.station != order.station
      or end_of(batch, index) <= order.start
      or order.start + order.length <= batch.starts[index]
  }
}

proof fn free_time_is_clear(step: Step, start: Int, batch: Batch) {
  require every slot in start..start + step.length { not occupies(batch, step.task.station, slot) }
  claim every i in 0..batch.starts.size { is_clear_of(step, start, batch, i) }

  // If two bookings overlapped, both would have the slot where the later one starts.
  prove every i in 0..batch.starts.size {
    shared = max(start, batch.starts[i])
    shared >= start + step.length or not occupies(batch, step.task.station, shared)
  }
}

// Blue's batches come first in the list.
pub fn Game.new(
  blue: [Bread],
  red: [Bread],
  first: Baker = :blue,
  kitchen: Kitchen = :empty,
) -> Game {
  proved require every bread in blue { kitchen.has_room_for(bread) }
  proved require every bread in red { kitchen.has_room_for(bread) }

  // Each baker gets the recipes that they were dealt, with nothing booked.
  claim result.batches.size == blue.size + red.size
  claim every i, bread in blue { is_fresh(result.batches[i], :blue, bread) }
  claim every i, bread in red { is_fresh(result.batches[blue.size + i], :red, bread) }
  claim if result.can_book(first) { result.turn() == first }
  claim result.kitchen == kitchen

  // No batch starts a morning spoiled.
  claim every batch in result.batches { not batch.is_spoiled(result.free_time) }

  batches =
    blue.map(bread => Batch(:blue, bread.recipe())) + red.map(bread => Batch(:red, bread.recipe()))

  Game { batches, kitchen, free_time: kitchen.free_time(), due: first }
}

spec fn is_fresh(batch: Batch, baker: Baker, bread: Bread) -> Bool {
  batch.baker == baker and batch.recipe == bread.recipe() and batch.starts.is_empty()
}

fn Game.can_book(self, baker: Baker) -> Bool {
  claim result == any batch in @batches {
    batch.baker == baker and not batch.openings(@free_time).is_empty()
  }

  @batches.any(
    batch => batch.baker == baker and not batch.is_booked() and not batch.is_spoiled(@free_time)
  )
}

// A baker who has nothing left to book is skipped. It's none once the game is over.
pub fn Game.turn(self) -> Baker? {
  // The game never ends while a batch could still be saved.
  claim (result is none)
    == every batch in @batches { batch.is_booked() or batch.is_spoiled(@free_time) }

  // Nobody is ever asked for a move that they don't have.
  claim if result is some(baker) {
    any batch in @batches {
      batch.baker == baker and not batch.openings(@free_time).is_empty()
    }
  }

  if @can_book(@due) { return @due }
  if @can_book(@due.other()) { return @due.other() }
  none
}

// It's the turn of the batch's baker, the batch isn't spoiled, its dough is ready and the equipment
// is free.
pub spec fn Game.is_legal(self, move: Move) -> Bool {
  opaque

  @batches.get(move.batch) is some(batch)
    and @turn() == batch.baker
    and not batch.is_spoiled(@free_time)
    and batch.can_reach(@free_time, batch.starts.size, move.start)
}

pub fn Game.allows(self, move: Move) -> Bool {
  claim result == @is_legal(move)

  batch = @batches.get(move.batch) else return false
  @turn() == batch.baker and batch.openings(@free_time).has(move.start)
}

pub fn Game.play(edit self, move: Move) {
  claim succeeds == old @is_legal(move)
  claim if fails { identical(self, old self) }

  // The turn passes whenever the other baker has something to book.
  claim if succeeds {
    other = @batches[move.batch].baker.other()
    not @can_book(other) or @turn() == other
  }

  // A move adds its one booking, and never moves or drops another.
  claim @batches.size == old @batches.size
  claim if succeeds {
    every i, batch in old @batches {
      @batches[i].starts == if i == move.batch { batch.starts + [move.start] } else { batch.starts }
    }
  }

  // No batch ever changes hands, or changes its recipe.
  claim every i, batch in old @batches {
    @batches[i].baker == batch.baker and identical(@batches[i].recipe, batch.recipe)
  }

  // The shop's jobs stay as they are.
  claim @kitchen == old @kitchen

  if not @allows(move) { fail IllegalMove {} }

  step = @batches[move.batch].next_step() else panic("a batch with an opening has a next step")

  @add_booking(move, step)
  @due = @batches[move.batch].baker.other()
}

fn Game.add_booking(edit self, move: Move, step: Step) {
  proved require move.batch < @batches.size and @batches[move.batch].next_step() == step
  proved require has_room(@free_time, step, move.start)
    and @batches[move.batch].is_ready_at(move.start)

  prove every other in @batches {
    every j in 0..other.starts.size { is_clear_of(step, move.start, other, j) }
  } by {
    free_time_is_clear(step, move.start, other)
  }

  @batches[move.batch].book(move.start)
  @free_time.reserve(step.task.station, move.start, step.length)
}

// The game after this move, or none if the move isn't allowed.
pub fn Game.after(self, move: Move) -> Game? {
  claim (result is not none) == @is_legal(move)

  var next = self
  next.play(move) catch _ { return none }
  next
}

spec fn comes_before(one: Move, other: Move) -> Bool {
  one.batch < other.batch or (one.batch == other.batch and one.start < other.start)
}

spec fn are_in_order(moves: [Move]) -> Bool {
  every later in 0..moves.size {
    every earlier in 0..later { comes_before(moves[earlier], moves[later]) }
  }
}

// The page's + buttons and the rivals both choose among these.
pub fn Game.moves(self) -> List<Move> {
  // They're just the moves that `play` accepts, and there's one for as long as the game is on.
  claim every move: Move { result.has(move) == @is_legal(move) }
  claim result.is_empty() == (@turn() is none)

  // None is listed twice, and the keys can step through them in order.
  claim are_in_order(result)

  baker = @turn() else return []
  var moves = List<Move>()
  for index, batch in @batches {
    invariant every move: Move { moves.has(move) == (move.batch < index and @is_legal(move)) }
    invariant every move in moves { move.batch < index }
    invariant are_in_order(moves)
    invariant moves.is_empty() == every other in @batches[..index] {
      other.baker != baker or other.openings(@free_time).is_empty()
    }

    if batch.baker == baker { moves.append(moves_at(index, batch.openings(@free_time))) }
  }

  moves
}

fn moves_at(batch: Size, starts: Slots) -> List<Move> {
  claim every move: Move {
    result.has(move) == (move.batch == batch and starts.has(move.start))
  }

  claim result.is_empty() == starts.is_empty()
  claim are_in_order(result)

  starts.list().map(start => Move { batch, start })
}

// The loaves of the baker's batches that have all their steps booked.
pub fn Game.loaves(self, baker: Baker) -> Int {
  @batches.sum(batch => if batch.baker == baker and batch.is_booked() {
    Int(batch.recipe.loaves)
  } else {
    0
  })
}
