// The proof that windows are exact, and so that a batch is spoiled just when it can't be finished.
// It's stated in terms of plans, which give a start for each step. The page never makes one.
import ./batch { Batch, has_room, may_follow }
import ./kitchen { Kitchen }
import ./recipes { Step }
import ./slots { slot_count }

// The plan keeps the batch's bookings, and goes on from them for as many steps as it has starts.
spec fn fits_so_far(plan: [Int], batch: Batch, kitchen: Kitchen) -> Bool {
  steps = batch.recipe.steps
  batch.starts.size <= plan.size <= steps.size
    and (every i in 0..batch.starts.size { plan[i] == batch.starts[i] })
    and (every i in batch.starts.size..plan.size { has_room(kitchen, steps[i], plan[i]) })
    and (every i in 1..plan.size { may_follow(steps[i - 1], plan[i - 1], plan[i]) })
}

// The plan fits all the remaining steps around the existing bookings.
pub spec fn fits(plan: [Int], batch: Batch, kitchen: Kitchen) -> Bool {
  plan.size == batch.recipe.steps.size and fits_so_far(plan, batch, kitchen)
}

pub spec fn has_a_plan(batch: Batch, kitchen: Kitchen) -> Bool {
  opaque

  any plan: List<Int> { fits(plan, batch, kitchen) }
}

pub proof fn spoiled_just_when_nothing_fits(batch: Batch, kitchen: Kitchen) {
  about has_a_plan
  claim batch.is_spoiled(kitchen) == not has_a_plan(batch, kitchen)

  next = batch.starts.size
  if batch.is_booked() {
    // A batch that's fully booked is its own plan.
    prove fits(booked_plan(batch), batch, kitchen)
  } else {
    prove every start: Int {
      batch.window(kitchen, next).has(start) == is_in_a_plan(batch, kitchen, next, start)
    } by {
      window_is_exact(batch, kitchen, next, start)
    }
  }
}

pub spec fn is_in_a_plan(batch: Batch, kitchen: Kitchen, index: Int, start: Int) -> Bool {
  any plan: List<Int> { fits(plan, batch, kitchen) and plan.get(index) == start }
}

pub proof fn window_is_exact(batch: Batch, kitchen: Kitchen, index: Int, start: Int) {
  require batch.starts.size <= index < batch.recipe.steps.size
  claim batch.window(kitchen, index).has(start) == is_in_a_plan(batch, kitchen, index, start)

  prove every plan: List<Int> {
    if fits(plan, batch, kitchen) { batch.can_reach(kitchen, index, plan[index]) }
  } by {
    a_plan_reaches(plan, batch, kitchen, index)
  }

  prove every plan: List<Int> {
    if fits(plan, batch, kitchen) { batch.can_finish(kitchen, index, plan[index]) }
  } by {
    a_plan_finishes(plan, batch, kitchen, index)
  }

  if batch.window(kitchen, index).has(start) {
    plan = finished(leading_to(batch, kitchen, index, start), batch, kitchen)
    prove fits(plan, batch, kitchen) and plan.get(index) == start
  }
}

// Whether the plan's remaining steps keep off a booking of `step` that begins at `start`.
pub spec fn avoids(plan: [Int], batch: Batch, step: Step, start: Int) -> Bool {
  require plan.size == batch.recipe.steps.size

  every i in batch.starts.size..plan.size {
    own = batch.recipe.steps[i]
    own.task.station != step.task.station or plan[i] + own.length <= start or start + step.length <= plan[i]
  }
}

// A window leaves nothing out.

proof fn a_plan_reaches(plan: [Int], batch: Batch, kitchen: Kitchen, index: Int) {
  require batch.starts.size <= index < batch.recipe.steps.size
  claim if fits(plan, batch, kitchen) { batch.can_reach(kitchen, index, plan[index]) }

  if index > batch.starts.size { a_plan_reaches(plan, batch, kitchen, index - 1) }
}

proof fn a_plan_finishes(plan: [Int], batch: Batch, kitchen: Kitchen, index: Int) {
  require batch.starts.size <= index < batch.recipe.steps.size
  claim if fits(plan, batch, kitchen) { batch.can_finish(kitchen, index, plan[index]) }
  decreases batch.recipe.steps.size - index

  if index < batch.recipe.steps.size - 1 { a_plan_finishes(plan, batch, kitchen, index + 1) }
}

// A window has nothing extra, since a plan can be built through each of its slots.

spec fn booked_plan(batch: Batch) -> [Int] { batch.starts.map(start => Int(start)) }

spec fn leading_to(batch: Batch, kitchen: Kitchen, index: Int, start: Int) -> [Int] {
  require batch.can_reach(kitchen, index, start)
  claim fits_so_far(result, batch, kitchen) and result.size == index + 1 and result[index] == start
  decreases index

  if index <= batch.starts.size { return booked_plan(batch) + [start] }

  earlier = range_list(0, slot_count).first_where(
    slot => may_follow(batch.recipe.steps[index - 1], slot, start)
      and batch.can_reach(kitchen, index - 1, slot)
  ) else return []
  leading_to(batch, kitchen, index - 1, earlier) + [start]
}

spec fn finished(plan: [Int], batch: Batch, kitchen: Kitchen) -> [Int] {
  require plan.size > 0 and fits_so_far(plan, batch, kitchen)
  require batch.can_finish(kitchen, plan.size - 1, plan[plan.size - 1])
  claim fits(result, batch, kitchen) and every i in 0..plan.size { result[i] == plan[i] }
  decreases batch.recipe.steps.size - plan.size

  if plan.size == batch.recipe.steps.size { return plan }

  last = plan.size - 1
  later = range_list(0, slot_count).first_where(
    slot => may_follow(batch.recipe.steps[last], plan[last], slot)
      and batch.can_finish(kitchen, last + 1, slot)
  ) else return []
  finished(plan + [later], batch, kitchen)
}
