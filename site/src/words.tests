import ./rules/deal
import ./rules/helpers { played }

expect listed(["rye", "pita", "bagel"]) == "rye, pita and bagel"

test "advice points out a batch to attack only when there is one" {
  game = played([:pita], [:rye], [(0, 1), (1, 0)])
  expect advice(game, :blue) == "The pale bars show where each step still fits. Keep yours wide."

  // Thirty minutes of challah from 4:00 would take the whole of the rye's window on the bench.
  exposed = played([:challah], [:rye], [(0, 0), (1, 2)])
  expect advice(exposed, :blue) == "Their rye is at risk. One booking of yours could spoil it."
}

test "each baker's clashes have a sentence of their own" {
  lists = deal.even_deal([:sourdough, :brioche, :pita], [:croissant, :rye, :pretzel])
    else panic("it's even")
  game = Game(lists.blue, lists.red)
  morning = Morning { rival: :apprentice, deal: lists }
  pairs = [Pair { first: 0, second: 1 }, Pair { first: 3, second: 5 }]
  expect clash_forecast(morning, game, :blue, pairs)
    == "Your sourdough and brioche couldn’t both be baked."
  expect clash_forecast(morning, game, :red, pairs)
    == "Pip’s croissant and pretzel couldn’t both be baked."
}
