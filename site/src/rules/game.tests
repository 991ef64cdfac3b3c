import random
import ./helpers { played }

test "the bakers take turns, and each books only their own batches" {
  game = played([:rye], [:pita], [(0, 0)])
  expect game.turn() == :red
  expect not game.allows(Move { batch: 0, start: 4 })
  expect not game.allows(Move { batch: 2, start: 4 })
  expect game.after(Move { batch: 1, start: 1 })?.turn() == :blue
}

test "a booking may touch another, but not overlap it" {
  game = played([:brioche], [:soda], [(0, 2)])
  expect game.moves().map(move => move.start)[..3] == [0, 5, 6]
}

test "dough can't be used too soon or too late" {
  game = played([:rye], [:pita], [(0, 0), (1, 1)])
  expect game.moves().map(move => move.start) == [4, 5, 6]
}

test "ten minutes of pita ruin the rye, and win the morning" {
  game = played([:rye], [:pita], [(0, 0), (1, 1), (0, 4), (1, 6), (0, 7), (1, 11)])
  expect (game.loaves(:blue), game.loaves(:red), game.turn()) == (6, 2, none)

  blocked = played([:pita], [:rye], [(0, 1), (1, 0), (0, 6), (1, 4), (0, 9)])
  expect (blocked.loaves(:blue), blocked.loaves(:red), blocked.turn()) == (2, 0, none)
}

test "a baker may give up a batch, and is then skipped" {
  game = played([:rye], [:pita], [(0, 23), (1, 0)])
  expect game.batches[0].is_spoiled(game.kitchen)
  expect game.turn() == :red
  expect not game.kitchen.free(:mixer).has(23)
}

// A slow model, which looks at the bookings themselves and tries every way of finishing a batch.
fn is_taken(game: Game, station: Station, slot: Int) -> Bool {
  for batch in game.batches {
    for i, start in batch.starts {
      step = batch.recipe.steps[i]
      if step.task.station == station and start <= slot < start + step.length { return true }
    }
  }

  slot >= 24
}

fn all_plans(game: Game, batch: Batch, so_far: List<Int>) -> List<List<Int>> {
  step = batch.recipe.steps.get(so_far.size) else return [so_far]
  var plans = List<List<Int>>()
  for start in 0..24 {
    if so_far.last() is some(last) {
      previous = batch.recipe.steps[so_far.size - 1]
      rise = start - last - previous.length
      if rise < previous.min_rise or rise > previous.max_rise { continue }
    }

    slots = List.filled_by(step.length, i => start + i)
    if slots.any(slot => is_taken(game, step.task.station, slot)) { continue }
    plans.append(all_plans(game, batch, so_far + [start]))
  }

  plans
}

fn expect_windows_match_model(game: Game) {
  for batch in game.batches {
    plans = all_plans(game, batch, batch.starts.map(start => Int(start)))
    expect batch.is_spoiled(game.kitchen) == plans.is_empty()
    for index in batch.starts.size..batch.recipe.steps.size {
      window = batch.window(game.kitchen, index)
      for slot in 0..24 {
        expect window.has(slot) == plans.any(plan => plan[index] == slot)
      }
    }
  }
}

test "through a random game, every window matches a search of all the plans" (seed: u32) {
  var rng = random.new(seed)
  breads = rng.sample(Bread.all, 8)
  var game = Game(breads[..4], breads[4..])
  while rng.choice(game.moves()) is some(move) {
    batch = copy game.batches[move.batch]
    is_in_window = batch.window(game.kitchen, batch.starts.size).has(move.start)
    game.play(move)
    expect game.batches[move.batch].is_spoiled(game.kitchen) == not is_in_window
    expect_windows_match_model(game)
  }

  expect game.turn() is none
}
