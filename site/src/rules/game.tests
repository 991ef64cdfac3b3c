import random
import ./helpers { played }
import ./model

test "the bakers take turns, and each books only their own batches" {
  game = played([:rye], [:pita], [(0, 0)])
  expect game.turn() == :red
  expect not game.allows(Move { batch: 0, start: 4 })
  expect not game.allows(Move { batch: 2, start: 4 })
  expect game.after(Move { batch: 1, start: 1 })?.turn() == :blue
}

test "a booking may touch another, but not overlap it" {
  game = played([:brioche], [:soda], [(0, 2)])
  expect game.moves().map(move => move.start)[..3] == [0, 5, 6]
}

test "a booking may touch one of the shop's jobs, which takes no turn and earns nothing" {
  game = Game([:soda], [:bagel], kitchen: :cafe_order)
  expect game.moves().map(move => move.start)[..3] == [0, 1, 5]
  expect (game.loaves(:blue), game.loaves(:red), game.turn()) == (0, 0, :blue)
}

test "dough can't be used too soon or too late" {
  game = played([:rye], [:pita], [(0, 0), (1, 1)])
  expect game.moves().map(move => move.start) == [4, 5, 6]
}

test "ten minutes of pita ruin the rye, and win the morning" {
  game = played([:rye], [:pita], [(0, 0), (1, 1), (0, 4), (1, 6), (0, 7), (1, 11)])
  expect (game.loaves(:blue), game.loaves(:red), game.turn()) == (6, 2, none)

  blocked = played([:pita], [:rye], [(0, 1), (1, 0), (0, 6), (1, 4), (0, 9)])
  expect (blocked.loaves(:blue), blocked.loaves(:red), blocked.turn()) == (2, 0, none)
}

test "a baker may give up a batch, and is then skipped" {
  game = played([:rye], [:pita], [(0, 23), (1, 0)])
  expect game.batches[0].is_spoiled(game.free_time)
  expect game.turn() == :red
  expect not game.free_time.free(:mixer).has(23)
}

fn expect_windows_match_model(game: Game) {
  for batch in game.batches {
    plans = model.plans_of(game, batch)
    expect batch.is_spoiled(game.free_time) == plans.is_empty()
    for index in batch.starts.size..batch.recipe.steps.size {
      window = batch.window(game.free_time, index)
      for slot in 0..24 {
        expect window.has(slot) == plans.any(plan => plan[index] == slot)
      }
    }
  }
}

test "through a random game, every window matches a search of all the plans" (
  seed: u32,
  kitchen: Kitchen,
) {
  var rng = random.new(seed)
  breads = rng.sample(kitchen.breads(), 8)
  var game = Game(breads[..4], breads[4..], kitchen: kitchen)
  while rng.choice(game.moves()) is some(move) {
    batch = copy game.batches[move.batch]
    is_in_window = batch.window(game.free_time, batch.starts.size).has(move.start)
    game.play(move)
    expect game.batches[move.batch].is_spoiled(game.free_time) == not is_in_window
    expect_windows_match_model(game)
  }

  expect game.turn() is none
}
