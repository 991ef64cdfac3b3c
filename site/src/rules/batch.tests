import ./recipes { Bread }

// Rye mixes for 1, rises for 3 to 5, is shaped for 1, rises for 2 to 4, and bakes for 4.
fn rye(starts: List<Slot>) -> Batch {
  var batch = Batch(:blue, Bread.rye.recipe())
  for start in starts { batch.book(start) }
  batch
}

test "every recipe fits in an empty kitchen, and ends in the oven" {
  recipe = each(Bread.all).recipe()
  expect not Batch(:blue, recipe).is_spoiled(FreeTime())
  expect recipe.steps.last()?.task == :bake
}

test "a window leaves time for the steps before it and after it" {
  expect rye([]).window(FreeTime(), 0).list() == [0, 1, 2, 3, 4, 5, 6, 7, 8, 9, 10, 11, 12, 13]
  expect rye([0]).window(FreeTime(), 1).list() == [4, 5, 6]
  expect rye([0]).window(FreeTime(), 2).list() == [7, 8, 9, 10, 11]
  expect rye([13]).window(FreeTime(), 2).list() == [20]
}

test "a booking of the oven narrows the window on the bench" {
  var free_time = FreeTime()
  free_time.reserve(:oven, 9, 1)
  expect rye([0]).window(free_time, 2).list() == [10, 11]
  expect rye([0]).window(free_time, 1).list() == [5, 6]
  expect rye([0]).openings(free_time).list() == [4, 5, 6]
}

test "a ten-minute job ruins a batch only if it's well placed" {
  slot = each(0..slot_count)
  var free_time = FreeTime()
  free_time.reserve(:oven, slot, 1)

  // The bake could start at 7, 8 or 9, and each of those covers slots 9 and 10.
  is_ruined = slot == 9 or slot == 10
  expect rye([0, 4]).is_spoiled(free_time) == is_ruined
  expect rye([0, 4]).openings(free_time).is_empty() == is_ruined
  expect not rye([0, 4, 7]).is_spoiled(free_time)
}
