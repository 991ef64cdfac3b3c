// A slow model, which looks at the bookings themselves and tries every way of finishing a batch.
import ./batch { Batch }
import ./game { Game }
import ./kitchen { Station }

fn is_taken(game: Game, station: Station, slot: Int) -> Bool {
  for batch in game.batches {
    for i, start in batch.starts {
      step = batch.recipe.steps[i]
      if step.task.station == station and start <= slot < start + step.length { return true }
    }
  }

  slot >= 24
}

fn all_plans(game: Game, batch: Batch, so_far: List<Int>) -> List<List<Int>> {
  step = batch.recipe.steps.get(so_far.size) else return [so_far]
  var plans = List<List<Int>>()
  for start in 0..24 {
    if so_far.last() is some(last) {
      previous = batch.recipe.steps[so_far.size - 1]
      rise = start - last - previous.length
      if rise < previous.min_rise or rise > previous.max_rise { continue }
    }

    slots = List.filled_by(step.length, i => start + i)
    if slots.any(slot => is_taken(game, step.task.station, slot)) { continue }
    plans.append(all_plans(game, batch, so_far + [start]))
  }

  plans
}

pub fn plans_of(game: Game, batch: Batch) -> List<List<Int>> {
  all_plans(game, batch, batch.starts.map(start => Int(start)))
}
