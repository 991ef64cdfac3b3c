// The proof that windows are exact, and so that a batch is spoiled just when it can't be finished.
// It's stated in terms of plans, which give a start for each step. The page never makes one.
import ./batch { Batch, has_room, may_follow }
import ./equipment { FreeTime, Station }
import ./kitchen { Kitchen }
import ./recipes { Bread, Step }
import ./slots { Slot, slot_count }

// The plan keeps the batch's bookings, and goes on from them for as many steps as it has starts.
spec fn fits_so_far(plan: [Int], batch: Batch, free_time: FreeTime) -> Bool {
  steps = batch.recipe.steps
  batch.starts.size <= plan.size <= steps.size
    and (every i in 0..batch.starts.size { plan[i] == batch.starts[i] })
    and (every i in batch.starts.size..plan.size { has_room(free_time, steps[i], plan[i]) })
    and (every i in 1..plan.size { may_follow(steps[i - 1], plan[i - 1], plan[i]) })
}

// The plan fits all the remaining steps around the existing bookings.
pub spec fn fits(plan: [Int], batch: Batch, free_time: FreeTime) -> Bool {
  plan.size == batch.recipe.steps.size and fits_so_far(plan, batch, free_time)
}

pub spec fn has_a_plan(batch: Batch, free_time: FreeTime) -> Bool {
  opaque

  any plan: List<Int> { fits(plan, batch, free_time) }
}

pub proof fn spoiled_just_when_nothing_fits(batch: Batch, free_time: FreeTime) {
  about has_a_plan
  claim batch.is_spoiled(free_time) == not has_a_plan(batch, free_time)

  next = batch.starts.size
  if batch.is_booked() {
    // A batch that's fully booked is its own plan.
    prove fits(booked_plan(batch), batch, free_time)
  } else {
    prove every start: Int {
      batch.window(free_time, next).has(start) == is_in_a_plan(batch, free_time, next, start)
    } by {
      window_is_exact(batch, free_time, next, start)
    }
  }
}

pub spec fn is_in_a_plan(batch: Batch, free_time: FreeTime, index: Int, start: Int) -> Bool {
  any plan: List<Int> { fits(plan, batch, free_time) and plan.get(index) == start }
}

pub proof fn window_is_exact(batch: Batch, free_time: FreeTime, index: Int, start: Int) {
  require batch.starts.size <= index < batch.recipe.steps.size
  claim batch.window(free_time, index).has(start) == is_in_a_plan(batch, free_time, index, start)

  prove every plan: List<Int> {
    if fits(plan, batch, free_time) { batch.can_reach(free_time, index, plan[index]) }
  } by {
    a_plan_reaches(plan, batch, free_time, index)
  }

  prove every plan: List<Int> {
    if fits(plan, batch, free_time) { batch.can_finish(free_time, index, plan[index]) }
  } by {
    a_plan_finishes(plan, batch, free_time, index)
  }

  if batch.window(free_time, index).has(start) {
    plan = finished(leading_to(batch, free_time, index, start), batch, free_time)
    prove fits(plan, batch, free_time) and plan.get(index) == start
  }
}

// A window leaves nothing out.

proof fn a_plan_reaches(plan: [Int], batch: Batch, free_time: FreeTime, index: Int) {
  require batch.starts.size <= index < batch.recipe.steps.size
  claim if fits(plan, batch, free_time) { batch.can_reach(free_time, index, plan[index]) }

  if index > batch.starts.size { a_plan_reaches(plan, batch, free_time, index - 1) }
}

proof fn a_plan_finishes(plan: [Int], batch: Batch, free_time: FreeTime, index: Int) {
  require batch.starts.size <= index < batch.recipe.steps.size
  claim if fits(plan, batch, free_time) { batch.can_finish(free_time, index, plan[index]) }
  decreases batch.recipe.steps.size - index

  if index < batch.recipe.steps.size - 1 { a_plan_finishes(plan, batch, free_time, index + 1) }
}

// A window has nothing extra, since a plan can be built through each of its slots.

spec fn booked_plan(batch: Batch) -> [Int] { batch.starts.map(start => Int(start)) }

spec fn leading_to(batch: Batch, free_time: FreeTime, index: Int, start: Int) -> [Int] {
  require batch.can_reach(free_time, index, start)
  claim fits_so_far(result, batch, free_time)
    and result.size == index + 1
    and result[index] == start
  decreases index

  if index <= batch.starts.size { return booked_plan(batch) + [start] }

  earlier = range_list(0, slot_count).first_where(
    slot => may_follow(batch.recipe.steps[index - 1], slot, start)
      and batch.can_reach(free_time, index - 1, slot)
  ) else return []
  leading_to(batch, free_time, index - 1, earlier) + [start]
}

spec fn finished(plan: [Int], batch: Batch, free_time: FreeTime) -> [Int] {
  require plan.size > 0 and fits_so_far(plan, batch, free_time)
  require batch.can_finish(free_time, plan.size - 1, plan[plan.size - 1])
  claim fits(result, batch, free_time) and every i in 0..plan.size { result[i] == plan[i] }
  decreases batch.recipe.steps.size - plan.size

  if plan.size == batch.recipe.steps.size { return plan }

  last = plan.size - 1
  later = range_list(0, slot_count).first_where(
    slot => may_follow(batch.recipe.steps[last], plan[last], slot)
      and batch.can_finish(free_time, last + 1, slot)
  ) else return []
  finished(plan + [later], batch, free_time)
}

// A kitchen has room for a recipe just when a fresh batch of it has a plan, whoever's it is.
pub proof fn room_means_a_plan(batch: Batch, kitchen: Kitchen) {
  require batch.starts.is_empty() and batch.recipe == batch.recipe.bread.recipe()
  claim kitchen.has_room_for(batch.recipe.bread) == has_a_plan(batch, kitchen.free_time())
  claim kitchen.has_room_for(batch.recipe.bread) == not batch.is_spoiled(kitchen.free_time())
}

// Every recipe fits the four standard kitchens. None has a job on the mixer from 3:50, on the bench
// from 4:50 to 5:40, or in the oven from 5:50, and each of these plans keeps to those times.

spec fn plan_for_a_standard_kitchen(bread: Bread) -> [Int] {
  match bread {
    :pita | :pretzel | :focaccia | :rye => [10, 14, 17]
    :soda => [14, 17]
    :bagel | :brioche => [7, 14, 17]
    :baguette | :challah | :sourdough => [6, 12, 17]
    :ciabatta | :croissant => [8, 11, 14, 18]
  }
}

pub proof fn every_recipe_fits_a_standard_kitchen(bread: Bread, kitchen: Kitchen) {
  require kitchen is not :special_order(_)
  claim kitchen.has_room_for(bread)

  batch = Batch(:blue, bread.recipe())
  free_time = kitchen.free_time()
  prove every slot in 5..slot_count { free_time.free(:mixer).has(slot) }
  prove every slot in 11..16 { free_time.free(:bench).has(slot) }
  prove every slot in 17..slot_count { free_time.free(:oven).has(slot) }
  prove fits(plan_for_a_standard_kitchen(bread), batch, free_time)

  spoiled_just_when_nothing_fits(batch, free_time)
}

// What one more booking does to a batch's plans.

// `busier` is the free time that's left once `step` has been booked at `start`.
pub spec fn adds_booking(free_time: FreeTime, busier: FreeTime, step: Step, start: Int) -> Bool {
  every station: Station {
    every slot: Int {
      busier.free(station).has(slot)
        == (free_time.free(station).has(slot)
          and not (station == step.task.station and start <= slot < start + step.length))
    }
  }
}

spec fn are_apart(one: Step, one_start: Int, other: Step, other_start: Int) -> Bool {
  one.task.station != other.task.station
    or one_start + one.length <= other_start
    or other_start + other.length <= one_start
}

// Whether the plan's remaining steps keep off a booking of `step` that begins at `start`.
pub spec fn avoids(plan: [Int], batch: Batch, step: Step, start: Int) -> Bool {
  require plan.size == batch.recipe.steps.size

  every i in batch.starts.size..plan.size { are_apart(batch.recipe.steps[i], plan[i], step, start) }
}

pub proof fn a_booking_rules_out_the_plans_in_its_way(
  batch: Batch,
  free_time: FreeTime,
  busier: FreeTime,
  step: Step,
  start: Slot,
) {
  require adds_booking(free_time, busier, step, start)
  claim every plan: List<Int> {
    fits(plan, batch, busier) == (fits(plan, batch, free_time) and avoids(plan, batch, step, start))
  }
}

// `booked` is the batch once its own next step has been booked at `start`.
pub proof fn a_booking_keeps_the_plans_that_it_follows(
  batch: Batch,
  booked: Batch,
  free_time: FreeTime,
  busier: FreeTime,
  start: Slot,
) {
  require identical(booked.recipe, batch.recipe) and booked.starts == batch.starts + [start]
  require has_room(free_time, batch.recipe.steps[batch.starts.size], start)
  require adds_booking(free_time, busier, batch.recipe.steps[batch.starts.size], start)
  claim every plan: List<Int> {
    fits(plan, booked, busier)
      == (fits(plan, batch, free_time) and plan.get(batch.starts.size) == start)
  }

  // The booking is never in the way of the batch's later steps, since they begin after it ends.
  step = batch.recipe.steps[batch.starts.size]
  prove every plan: List<Int> {
    if fits(plan, booked, free_time) { avoids(plan, booked, step, start) }
  }
}
