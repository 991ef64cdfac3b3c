import ./helpers { every_special_order, special_order }

test "a deal is two different lists that make the same number of loaves" (
  workload: Workload,
  seed: u32,
) {
  var rng = random.new(seed)
  Deal { blue, red } = deal(workload, edit rng)
  expect blue.size == workload.recipes_each and red.size == workload.recipes_each
  expect Set.of(blue + red).size == 2 * workload.recipes_each
  expect blue.sum(bread => Int(bread.recipe().loaves))
    == red.sum(bread => Int(bread.recipe().loaves))
}

// A slow model, which tries every way of giving each recipe to Blue, to Red or to neither.
fn has_an_even_deal(breads: [Bread], count: Size) -> Bool {
  loaves = breads.map(bread => Int(bread.recipe().loaves))
  var hands = List<(Int, Int)>()
  for hand in 0..(1 << breads.size) {
    if hand.count_ones() != count { continue }
    total = List.filled_by(breads.size, at => loaves[at] * ((hand >> at) & 1)).sum()
    if hands.any(((other, others_total)) => other & hand == 0 and others_total == total) {
      return true
    }

    hands.push((hand, total))
  }

  false
}

test "every special order is dealt lists that fit, unless there are none of that length" {
  set_time_limit(120s)
  (workload, refusals) = each((Workload.quiet, 0), (Workload.busy, 1), (Workload.market, 19))
  var rng = random.new(0), refused = 0
  for kitchen in every_special_order() {
    expect can_deal(workload, kitchen) == has_an_even_deal(kitchen.breads(), workload.recipes_each)
    if can_deal(workload, kitchen) {
      expect deal(workload, edit rng, kitchen: kitchen).fits(kitchen)
    } else {
      refused += 1
    }
  }

  expect refused == refusals
}

test "an order that leaves room for every recipe gets the same lists as the empty kitchen" (
  workload: Workload,
  seed: u32,
) {
  var rng = random.new(seed), same_rng = random.new(seed)
  expect deal(workload, edit rng, kitchen: special_order(:oven, "3:00", 120))
    == deal(workload, edit same_rng)
}
