// A slow model, which looks at the bookings themselves and tries every way of finishing a batch.
import ./batch { Batch }
import ./equipment { Station }
import ./game { Game }
import ./kitchen { Kitchen }

// The shop's jobs, by the minutes after 3:00 at which a slot begins.
table shop_has(kitchen: Kitchen, station: Station, minute: Int) -> Bool {
  :cafe_order   | :mixer | 30..=49   => true
  :cafe_order   | :bench | 90..=109  => true
  :cafe_order   | :oven  | 150..=169 => true
  :cold_oven    | :oven  | 0..=119   => true
  :wedding_cake | :mixer | 0..=19    => true
  :wedding_cake | :oven  | 90..=119  => true
  :wedding_cake | :bench | 160..=199 => true
  _             | _      | _         => false
}

fn is_taken(game: Game, station: Station, slot: Int) -> Bool {
  for batch in game.batches {
    for i, start in batch.starts {
      step = batch.recipe.steps[i]
      if step.task.station == station and start <= slot < start + step.length { return true }
    }
  }

  if game.kitchen is :special_order(order) and order.station == station {
    if order.start <= slot < order.start + order.length { return true }
  }

  slot >= 24 or shop_has(game.kitchen, station, slot * 10)
}

fn all_plans(game: Game, batch: Batch, so_far: List<Int>) -> List<List<Int>> {
  step = batch.recipe.steps.get(so_far.size) else return [so_far]
  var plans = List<List<Int>>()
  for start in 0..24 {
    if so_far.last() is some(last) {
      previous = batch.recipe.steps[so_far.size - 1]
      rise = start - last - previous.length
      if rise < previous.min_rise or rise > previous.max_rise { continue }
    }

    slots = List.filled_by(step.length, i => start + i)
    if slots.any(slot => is_taken(game, step.task.station, slot)) { continue }
    plans.append(all_plans(game, batch, so_far + [start]))
  }

  plans
}

pub fn plans_of(game: Game, batch: Batch) -> List<List<Int>> {
  all_plans(game, batch, batch.starts.map(start => Int(start)))
}

// Each slot that the plan would take up, with its equipment.
fn slots_used(batch: Batch, plan: [Int]) -> List<(Station, Int)> {
  var used = List<(Station, Int)>()
  for i, step in batch.recipe.steps {
    for slot in plan[i]..plan[i] + step.length { used.push((step.task.station, slot)) }
  }

  used
}

// They're the same baker's, neither is safe or spoiled, and every two of their plans overlap.
pub fn do_clash(game: Game, a: Size, b: Size) -> Bool {
  (one, other) = (game.batches[a], game.batches[b])
  if a == b or one.baker != other.baker or one.is_booked() or other.is_booked() { return false }

  ways = plans_of(game, one).map(plan => slots_used(one, plan))
  other_ways = plans_of(game, other).map(plan => slots_used(other, plan))
  if ways.is_empty() or other_ways.is_empty() { return false }
  ways.all(way => other_ways.all(other_way => way.any(used => other_way.has(used))))
}
