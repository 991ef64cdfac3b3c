// Two of a baker's batches clash if each could still be finished alone, but not both. That's only a
// warning, so nothing else in the rules depends on it.
import ./batch { Batch, has_room }
import ./equipment { FreeTime }
import ./game { Game }
import ./outlook { positions }
import ./plans { adds_booking, avoids, fits, has_a_plan }
import ./slots { Slot }

// The two plans fit their batches' remaining steps around the existing bookings, and each other.
spec fn fit_together(
  plan: [Int],
  one: Batch,
  other_plan: [Int],
  other: Batch,
  free_time: FreeTime,
) -> Bool {
  fits(plan, one, free_time)
    and fits(other_plan, other, free_time)
    and every i in one.starts.size..plan.size {
      avoids(other_plan, other, one.recipe.steps[i], plan[i])
    }
}

spec fn have_joint_plans(one: Batch, other: Batch, free_time: FreeTime) -> Bool {
  any plan: List<Int> {
    any other_plan: List<Int> { fit_together(plan, one, other_plan, other, free_time) }
  }
}

// The same, where the first batch's next step has to begin at `start`.
spec fn have_joint_plans_from(start: Int, one: Batch, other: Batch, free_time: FreeTime) -> Bool {
  any plan: List<Int> {
    any other_plan: List<Int> {
      fit_together(plan, one, other_plan, other, free_time) and plan.get(one.starts.size) == start
    }
  }
}

// `booked` is `one` once its next step has been booked at `start`.
proof fn a_booking_keeps_the_joint_plans_that_it_follows(
  one: Batch,
  booked: Batch,
  other: Batch,
  free_time: FreeTime,
  busier: FreeTime,
  start: Slot,
) {
  require identical(booked.recipe, one.recipe) and booked.starts == one.starts + [start]
  require has_room(free_time, one.recipe.steps[one.starts.size], start)
  require adds_booking(free_time, busier, one.recipe.steps[one.starts.size], start)
  claim have_joint_plans(booked, other, busier)
    == have_joint_plans_from(start, one, other, free_time)

  step = one.recipe.steps[one.starts.size]
  plans.a_booking_keeps_the_plans_that_it_follows(one, booked, free_time, busier, start)
  plans.a_booking_rules_out_the_plans_in_its_way(other, free_time, busier, step, start)
}

// Tries each way of booking the first batch's steps, until one leaves the other unspoiled.
fn can_finish_both(one: Batch, other: Batch, free_time: FreeTime) -> Bool {
  claim result == have_joint_plans(one, other, free_time)
  claim terminates
  decreases one.recipe.steps.size - one.starts.size

  prove other.is_spoiled(free_time) == not has_a_plan(other, free_time)

  if other.is_spoiled(free_time) { return false }
  step = one.next_step() else return true
  starts = one.window(free_time, one.starts.size).list()
  prove every start: Slot {
    if have_joint_plans_from(start, one, other, free_time) { starts.has(start) }
  } by {
    plans.window_is_exact(one, free_time, one.starts.size, start)
  }

  for at, start in starts {
    invariant every tried in starts[..at] {
      not have_joint_plans_from(tried, one, other, free_time)
    }

    var booked = copy one, busier = copy free_time
    booked.book(start)
    busier.reserve(step.task.station, start, step.length)
    proof a_booking_keeps_the_joint_plans_that_it_follows(
      one, booked, other, free_time, busier, start,
    )

    if can_finish_both(booked, other, busier) { return true }
  }

  false
}

// Whether the batches at these positions are the same baker's, and each has a plan, but no two of
// their plans fit together.
pub spec fn are_clashing(game: Game, a: Int, b: Int) -> Bool {
  one = game.batches.get(a) else return false
  other = game.batches.get(b) else return false
  a != b
    and one.baker == other.baker
    and has_a_plan(one, game.free_time)
    and has_a_plan(other, game.free_time)
    and not have_joint_plans(one, other, game.free_time)
}

fn clash(game: Game, a: Size, b: Size) -> Bool {
  require a < game.batches.size and b < game.batches.size
  claim result == are_clashing(game, a, b)

  one = game.batches[a]
  other = game.batches[b]
  a != b
    and one.baker == other.baker
    and not one.is_spoiled(game.free_time)
    and not other.is_spoiled(game.free_time)
    and not can_finish_both(one, other, game.free_time)
}

// The batches that clash with the one at this position.
pub fn clashing_with(game: Game, position: Size) -> List<Size> {
  require position < game.batches.size
  claim every other: Size { result.has(other) == are_clashing(game, position, other) }

  positions(game).filter(other => clash(game, position, other))
}

// The positions of two batches.
pub data Pair { first: Size, second: Size }

// The pairs that clash in `next`, and don't in `game`.
pub fn new_clashes(game: Game, next: Game) -> List<Pair> {
  require next.batches.size == game.batches.size
  claim every pair: Pair {
    result.has(pair)
      == (pair.first < pair.second
        and are_clashing(next, pair.first, pair.second)
        and not are_clashing(game, pair.first, pair.second))
  }

  pairs = positions(next).flat_map(first => positions(next).map(second => Pair { first, second }))
  prove every first: Size {
    every second: Size {
      if first < second < next.batches.size {
        positions(next)[first] == first
          and positions(next)[second] == second
          and pairs.has(Pair { first, second })
      }
    }
  }

  pairs.filter(
    it => it.first < it.second
      and clash(next, it.first, it.second)
      and not clash(game, it.first, it.second)
  )
}

// If one row warns of a clash then so does the other, and neither batch is safe or spoiled.
pub proof fn a_clash_is_between_two_batches_in_play(game: Game, a: Size, b: Size) {
  claim are_clashing(game, a, b) == are_clashing(game, b, a)
  claim if are_clashing(game, a, b) { outlook.status(game, a) is :open | :at_risk }
}
