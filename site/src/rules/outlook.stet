// What the page says about a game: its bookings, how each batch stands, and what a move would do.
import ./batch { Baker, Batch }
import ./equipment { FreeTime }
import ./game { Game, Move }
import ./plans { has_a_plan }
import ./recipes { Bread, Step, Task }
import ./slots { Slot, Slots, Stretch, are_separate, slot_count }

pub data Booking { batch: Size, baker: Baker, bread: Bread, task: Task, time: Stretch }

// Whether the booking shows this booked step of the batch at this position.
spec fn Booking.shows(self, game: Game, position: Int, index: Int) -> Bool {
  batch = game.batches.get(position) else return false
  start = batch.starts.get(index) else return false
  step = batch.recipe.steps[index]
  @batch == position
    and @baker == batch.baker
    and @bread == batch.recipe.bread
    and @task == step.task
    and @time.start == start
    and @time.end - @time.start == step.length
}

// The bookings of the batch at this position, in the recipe's order.
pub fn bookings_of(game: Game, position: Size) -> List<Booking> {
  require position < game.batches.size
  claim result.size == game.batches[position].starts.size
  claim every index, booking in result { booking.shows(game, position, index) }

  batch = game.batches[position]
  List.filled_by(batch.starts.size, index => {
    step = batch.recipe.steps[index]
    time = Stretch { start: batch.starts[index], end: batch.starts[index] + step.length }
    Booking {
      batch: position,
      baker: batch.baker,
      bread: batch.recipe.bread,
      task: step.task,
      time,
    }
  })
}

spec fn Booking.is_in(self, game: Game) -> Bool {
  batch = game.batches.get(@batch) else return false
  any index in 0..batch.starts.size { @shows(game, @batch, index) }
}

spec fn Booking.is_clear_of(self, other: Booking) -> Bool {
  @task.station != other.task.station
    or @time.end <= other.time.start
    or other.time.end <= @time.start
}

spec fn never_overlap(all: [Booking]) -> Bool {
  every later in 0..all.size {
    every earlier in 0..later { all[earlier].is_clear_of(all[later]) }
  }
}

pub fn bookings(game: Game) -> List<Booking> {
  // Every booked step has a block on the timeline, and every block is a booked step.
  claim every position, batch in game.batches {
    every index in 0..batch.starts.size {
      any booking in result { booking.shows(game, position, index) }
    }
  }

  claim every booking in result { booking.is_in(game) }

  // No block is drawn over another.
  claim never_overlap(result)

  var all = List<Booking>()
  for position in 0..game.batches.size {
    invariant every done in 0..position {
      every index in 0..game.batches[done].starts.size {
        any booking in all { booking.shows(game, done, index) }
      }
    }

    invariant every booking in all { booking.batch < position and booking.is_in(game) }
    invariant never_overlap(all)

    all.append(bookings_of(game, position))
  }

  all
}

pub fn positions(game: Game) -> List<Size> {
  List.filled_by(game.batches.size, position => position)
}

pub fn batches_of(game: Game, baker: Baker) -> List<Size> {
  claim every position: Size {
    result.has(position) == (game.batches.get(position)?.baker == baker)
  }

  positions(game).filter(position => game.batches[position].baker == baker)
}

// The times that a step could still take up, from its first start to the end of its last.
pub fn window_times(game: Game, position: Size, index: Int) -> List<Stretch> {
  require position < game.batches.size and 0 <= index < game.batches[position].recipe.steps.size

  // The pale bars cover just the slots that the step takes up in some way of finishing its batch.
  claim every slot: Int {
    (any time in result { time.covers(slot) })
      == (index >= game.batches[position].starts.size
        and could_take_up(game.batches[position], game.free_time, index, slot))
  }

  claim are_separate(result)

  batch = game.batches[position]
  if index < batch.starts.size { return [] }
  window_slots(batch, game.free_time, index).stretches()
}

spec fn could_take_up(batch: Batch, free_time: FreeTime, index: Int, slot: Int) -> Bool {
  require 0 <= index < batch.recipe.steps.size

  any plan: List<Int> {
    plans.fits(plan, batch, free_time)
      and plan[index] <= slot < plan[index] + batch.recipe.steps[index].length
  }
}

fn window_slots(batch: Batch, free_time: FreeTime, index: Int) -> Slots {
  require batch.starts.size <= index < batch.recipe.steps.size
  claim every slot: Int {
    result.has(slot) == could_take_up(batch, free_time, index, slot)
  }

  window = batch.window(free_time, index)
  prove every start: Int {
    window.has(start) == plans.is_in_a_plan(batch, free_time, index, start)
  } by {
    plans.window_is_exact(batch, free_time, index, start)
  }

  prove every plan: List<Int> {
    if plans.fits(plan, batch, free_time) {
      window.has(plan[index]) and plan[index] + batch.recipe.steps[index].length <= slot_count
    }
  }

  window.after(0, batch.recipe.steps[index].length - 1)
}

// A batch is at risk if the other baker could spoil it with one booking.
pub type Status = open | at_risk | safe | spoiled

pub fn status(game: Game, position: Size) -> Status {
  require position < game.batches.size
  spec judged = game.batches[position]
  claim (result == :spoiled) == not has_a_plan(judged, game.free_time)
  claim (result == :safe) == (judged.starts.size == judged.recipe.steps.size)
  claim (result == :at_risk)
    == (has_a_plan(judged, game.free_time)
      and any other in game.batches { could_ruin(other, judged, game.free_time) })

  batch = game.batches[position]
  if batch.is_booked() { return :safe }
  if batch.is_spoiled(game.free_time) { return :spoiled }
  if game.batches.any(other => threatens(game, other, batch)) { :at_risk } else { :open }
}

// The attacker is the other baker's, and may book its next step across all of the victim's plans.
spec fn could_ruin(attacker: Batch, victim: Batch, free_time: FreeTime) -> Bool {
  step = attacker.recipe.steps.get(attacker.starts.size) else return false
  attacker.baker != victim.baker and has_a_plan(attacker, free_time) and any start: Slot {
    attacker.can_reach(free_time, attacker.starts.size, start)
      and blocks_every_plan(step, start, victim, free_time)
  }
}

spec fn blocks_every_plan(step: Step, start: Slot, victim: Batch, free_time: FreeTime) -> Bool {
  not any plan: List<Int> {
    plans.fits(plan, victim, free_time) and plans.avoids(plan, victim, step, start)
  }
}

fn threatens(game: Game, attacker: Batch, victim: Batch) -> Bool {
  claim result == could_ruin(attacker, victim, game.free_time)

  if attacker.baker == victim.baker { return false }
  step = attacker.next_step() else return false
  attacker.openings(game.free_time)
    .list()
    .any(start => would_spoil(step, start, victim, game.free_time))
}

fn would_spoil(step: Step, start: Slot, victim: Batch, free_time: FreeTime) -> Bool {
  claim result == blocks_every_plan(step, start, victim, free_time)

  var busier = copy free_time
  busier.reserve(step.task.station, start, step.length)
  proof plans.a_booking_rules_out_the_plans_in_its_way(victim, free_time, busier, step, start)
  proof plans.spoiled_just_when_nothing_fits(victim, busier)

  victim.is_spoiled(busier)
}

pub fn at_risk(game: Game, baker: Baker) -> List<Size> {
  claim every position: Size {
    result.has(position)
      == (game.batches.get(position)?.baker == baker and status(game, position) == :at_risk)
  }

  batches_of(game, baker).filter(position => status(game, position) == :at_risk)
}

// A baker's loaves, by how their batches stand.
pub data Tally { safe: Int, in_play: Int, spoiled: Int }

spec fn loaves_where(batches: [Batch], is_counted: fn(Batch) -> Bool) -> Int {
  batches.sum(batch => if is_counted(batch) { Int(batch.recipe.loaves) } else { 0 })
}

pub fn tally(game: Game, baker: Baker) -> Tally {
  // A loaf is counted as spoiled just when no plan fits its batch.
  claim result.spoiled
    == loaves_where(game.batches, it => it.baker == baker and not has_a_plan(it, game.free_time))
  claim result.safe == loaves_where(
    game.batches,
    it => it.baker == baker and it.starts.size == it.recipe.steps.size,
  )
  claim result.in_play == loaves_where(
    game.batches,
    it => it.baker == baker
      and it.starts.size < it.recipe.steps.size
      and has_a_plan(it, game.free_time),
  )

  var in_play = 0, spoiled = 0
  for batch in game.batches {
    if batch.baker != baker or batch.is_booked() { continue }
    if batch.is_spoiled(game.free_time) {
      spoiled += batch.recipe.loaves
    } else {
      in_play += batch.recipe.loaves
    }
  }

  Tally { safe: game.loaves(baker), in_play, spoiled }
}

// A move's booking, the batches that it spoils, and the other baker's whose windows it only
// narrows.
pub data Effect { booking: Booking, spoiled: List<Size>, squeezed: List<Size> }

// There's a batch at this position, and no plan fits it.
pub spec fn is_lost(game: Game, position: Int) -> Bool {
  game.batches.get(position) is some(batch) and not has_a_plan(batch, game.free_time)
}

// It's none if the move isn't allowed.
pub fn effect_of(game: Game, move: Move) -> Effect? {
  claim (result is not none) == game.is_legal(move)
  claim if result is some(effect) and game.after(move) is some(next) {
    effect.booking.shows(next, move.batch, game.batches[move.batch].starts.size)
      and effect.booking.time.start == move.start
  }

  // A move is said to spoil just the batches that had a plan before it, and have none after it.
  claim if result is some(effect) and game.after(move) is some(next) {
    every position: Size {
      effect.spoiled.has(position) == (is_lost(next, position) and not is_lost(game, position))
    }
  }

  next = try game.after(move)
  booking = try bookings_of(next, move.batch).last()
  var spoiled = List<Size>(), squeezed = List<Size>()
  for position, batch in next.batches {
    invariant every other: Size {
      spoiled.has(other) == (other < position and is_lost(next, other) and not is_lost(game, other))
    }

    if game.batches[position].is_spoiled(game.free_time) { continue }
    if batch.is_spoiled(next.free_time) {
      spoiled.push(position)
    } else if batch.baker != booking.baker and starts_left(next, batch) < starts_left(game, batch) {
      squeezed.push(position)
    }
  }

  Effect { booking, spoiled, squeezed }
}

// Whether a move would spoil its own batch. The page marks such a start with a ×.
pub fn gives_up(game: Game, move: Move) -> Bool {
  claim if game.after(move) is some(next) { result == is_lost(next, move.batch) }

  batch = game.batches[move.batch]
  proof if game.after(move) is some(next) {
    plans.window_is_exact(batch, game.free_time, batch.starts.size, move.start)
    plans.a_booking_keeps_the_plans_that_it_follows(
      batch,
      next.batches[move.batch],
      game.free_time,
      next.free_time,
      move.start,
    )
  }

  not batch.window(game.free_time, batch.starts.size).has(move.start)
}

// No later move brings a spoiled batch back.
pub proof fn spoiled_for_good(game: Game, move: Move, position: Size) {
  claim if is_lost(game, position) and game.after(move) is some(next) { is_lost(next, position) }

  if is_lost(game, position)
      and game.after(move) is some(next)
      and game.batches[move.batch].next_step() is some(step) {
    batch = game.batches[position]
    prove identical(next.batches[position], batch)
    plans.a_booking_rules_out_the_plans_in_its_way(
      batch, game.free_time, next.free_time, step, move.start,
    )
  }
}

fn starts_left(game: Game, batch: Batch) -> Int {
  var count = 0
  for index in batch.starts.size..batch.recipe.steps.size {
    count += batch.window(game.free_time, index).count()
  }

  count
}
