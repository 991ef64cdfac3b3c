// What happens to each batch at Run the morning, when the bookings are played out.
import ./batch { Baker, Batch }
import ./equipment { FreeTime }
import ./game { Game }
import ./plans { has_a_plan }
import ./recipes { Task }
import ./slots { Stretch, slot_count }

pub type Stage = unmixed | working(Task, Stretch) | rising(since: Int) | baked | spoiled

// Every step of the recipe is booked, and is over by the start of this slot.
spec fn is_done_by(batch: Batch, slot: Int) -> Bool {
  every index, step in batch.recipe.steps {
    batch.starts.get(index) is some(start) and start + step.length <= slot
  }
}

// The shop has opened, or the dough has had its longest rise since its last booked step.
spec fn is_overdue(batch: Batch, slot: Int) -> Bool {
  slot >= slot_count or any index, start in batch.starts {
    step = batch.recipe.steps[index]
    index == batch.starts.size - 1 and slot - (start + step.length) >= step.max_rise
  }
}

// How a batch stands during this slot. `slot_count` stands for the time after the shop has opened.
pub fn stage_at(batch: Batch, free_time: FreeTime, slot: Int) -> Stage {
  // A batch is only shown spoiled if no plan fits it.
  claim if result == :spoiled { not has_a_plan(batch, free_time) }

  // Such a batch spoils when its time runs out, and no sooner.
  claim if not has_a_plan(batch, free_time) and result is not :working(_, _) {
    (result == :spoiled) == is_overdue(batch, slot)
  }

  // It's flour until its first booking.
  claim if result != :spoiled {
    (result == :unmixed) == every start in batch.starts { slot < start }
  }

  // It's worked on at just the times that it's booked for, and is baked once those are all over.
  claim every index, start in batch.starts {
    step = batch.recipe.steps[index]
    if start <= slot < start + step.length {
      result is :working(task, time)
        and task == step.task
        and time.start == start
        and time.end == start + step.length
    }
  }

  claim if result is :working(_, _) {
    any index, start in batch.starts { start <= slot < start + batch.recipe.steps[index].length }
  }

  claim (result == :baked) == is_done_by(batch, slot)

  index = batch.starts.find_last_where(start => start <= slot) else {
    return if slot >= slot_count and batch.is_spoiled(free_time) { :spoiled } else { :unmixed }
  }

  step = batch.recipe.steps[index]
  time = Stretch { start: batch.starts[index], end: batch.starts[index] + step.length }
  if slot < time.end { return :working(step.task, time) }
  if index == batch.recipe.steps.size - 1 { return :baked }

  // Dough whose next step can't be booked rises for as long as it can.
  is_stranded = index == batch.starts.size - 1 and batch.is_spoiled(free_time)
  if is_stranded and slot >= min(time.end + step.max_rise, slot_count) { return :spoiled }
  :rising(time.end)
}

// A finished game leaves no dough in doubt when the shop opens.
pub proof fn ends_baked_or_spoiled(game: Game) {
  claim if game.turn() is none {
    every batch in game.batches {
      stage_at(batch, game.free_time, slot_count)
        == if has_a_plan(batch, game.free_time) { Stage.baked } else { Stage.spoiled }
    }
  }
}

// The loaves that have come out of the oven by the start of this slot.
pub fn loaves_by(game: Game, baker: Baker, slot: Int) -> Int {
  claim result == game.batches.sum(batch => if batch.baker == baker and is_done_by(batch, slot) {
    Int(batch.recipe.loaves)
  } else {
    0
  })

  // The count that the morning ends on is the game's score.
  claim if slot == slot_count { result == game.loaves(baker) }

  game.batches.sum(
    batch => if batch.baker == baker and stage_at(batch, game.free_time, slot) == :baked {
      Int(batch.recipe.loaves)
    } else {
      0
    }
  )
}

// The count starts at nothing, and never takes a loaf back.
pub proof fn the_count_only_rises(game: Game, baker: Baker, slot: Int, later: Int) {
  claim loaves_by(game, baker, 0) == 0
  claim if slot <= later {
    loaves_by(game, baker, slot) <= loaves_by(game, baker, later)
  }
}
