// What happens to each batch when the morning is run by its bookings.
import ./batch { Baker, Batch }
import ./game { Game }
import ./recipes { Task }
import ./slots { Stretch, slot_count }

pub type Stage = unmixed | working(Task, Stretch) | rising(since: Int) | baked | spoiled

// How a batch stands during this slot. `slot_count` stands for the time after the shop has opened.
pub fn stage_at(batch: Batch, slot: Int) -> Stage {
  index = batch.starts.find_last_where(start => start <= slot) else {
    return if slot < slot_count { :unmixed } else { :spoiled }
  }

  step = batch.recipe.steps[index]
  time = Stretch { start: batch.starts[index], end: batch.starts[index] + step.length }
  if slot < time.end { return :working(step.task, time) }
  if index == batch.recipe.steps.size - 1 { return :baked }

  // Dough whose next step was never booked rises for as long as it can.
  is_stranded = index == batch.starts.size - 1
  if is_stranded and slot >= min(time.end + step.max_rise, slot_count) { return :spoiled }
  :rising(time.end)
}

// The loaves that have come out of the oven by the start of this slot.
pub fn loaves_by(game: Game, baker: Baker, slot: Int) -> Int {
  // The count that the morning ends on is the game's score.
  claim if slot == slot_count { result == game.loaves(baker) }

  game.batches.sum(batch => if batch.baker == baker and stage_at(batch, slot) == :baked {
    Int(batch.recipe.loaves)
  } else {
    0
  })
}
