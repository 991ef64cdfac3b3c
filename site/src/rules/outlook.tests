import random
import ./helpers { played }
import ./kitchen { Kitchen }
import ./model

// The rye has to go into the oven at 7, 8 or 9, and the pita can go in from 8 to 11.
fn standoff() -> Game {
  played([:pita], [:rye, :soda], [(0, 1), (1, 0), (0, 6), (1, 4)])
}

test "bookings are listed with their times" {
  expect bookings(standoff()).map(it => "{it.bread.name} {it.task.name} {it.time.clock_times()}")
    == ["pita mix 3:10–3:20", "pita shape 4:00–4:10", "rye mix 3:00–3:10", "rye shape 3:40–3:50"]
}

test "a window's times run to the end of the step, and break round a booking" {
  expect window_times(standoff(), 1, 2) == [Stretch { start: 7, end: 13 }]
  expect window_times(standoff(), 1, 1).is_empty()

  game = played([:pita], [:soda], [(0, 5)])
  expect window_times(game, 1, 0) == [Stretch { start: 0, end: 5 }, Stretch { start: 6, end: 20 }]
}

test "a batch is at risk only if one booking by the other baker would spoil it" {
  expect [0, 1, 2].map(position => status(standoff(), position)) == [:at_risk, :at_risk, :open]

  // Here the pita that could spoil the rye is the same baker's.
  game = played([:pita, :rye], [:soda], [(0, 1), (2, 22), (1, 0), (0, 6), (1, 4)])
  expect [0, 1, 2].map(position => status(game, position)) == [:open, :open, :spoiled]
}

test "a move's effect tells spoiling from squeezing" {
  ruin = effect_of(standoff(), Move { batch: 0, start: 9 }) else panic("it's allowed")
  expect ruin.spoiled == [1] and ruin.squeezed == [2]

  nudge = effect_of(standoff(), Move { batch: 0, start: 8 }) else panic("it's allowed")
  expect nudge.spoiled.is_empty() and nudge.squeezed == [1, 2]
  expect effect_of(standoff(), Move { batch: 0, start: 7 }) is none
}

test "every loaf is safe, in play or spoiled" {
  game = standoff().after(Move { batch: 0, start: 9 }) else panic("it's allowed")
  expect tally(game, :blue) == Tally { safe: 2, in_play: 0, spoiled: 0 }
  expect tally(game, :red) == Tally { safe: 0, in_play: 4, spoiled: 6 }
}

// By the slow model, the batch can still be finished, but one of its steps has lost a start.
fn is_squeezed(batch: Batch, game: Game, next: Game) -> Bool {
  left = model.plans_of(next, batch)
  if left.is_empty() { return false }

  all = model.plans_of(game, batch)
  any index in 0..batch.recipe.steps.size {
    Set.of(left.map(plan => plan[index])).size < Set.of(all.map(plan => plan[index])).size
  }
}

test "through a random game, what a move squeezes matches a search of all the plans" (
  seed: u32,
  kitchen: Kitchen,
) {
  var rng = random.new(seed)
  breads = rng.sample(kitchen.breads(), 6)
  var game = Game(breads[..3], breads[3..], kitchen: kitchen)
  while rng.choice(game.moves()) is some(move) {
    before = copy game
    game.play(move)
    effect = effect_of(before, move) else panic("it's allowed")
    for position, batch in game.batches {
      expect effect.squeezed.has(position)
        == (batch.baker != before.turn() and is_squeezed(batch, before, game))
    }
  }
}
