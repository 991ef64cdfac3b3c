import random
import ./deal { Workload, deal }
import ./helpers { played }
import ./kitchen { standard_kitchens }
import ./model

test "two batches clash if they need the oven at once, but only if they're one baker's" {
  // The sourdough is in the oven until 6:40 at the soonest, and the brioche has to go in at 6:30.
  game = played([:sourdough, :brioche], [:rye], [(0, 9), (2, 7), (1, 12)])
  expect clashing_with(game, 0) == [1] and clashing_with(game, 1) == [0]
  expect clashing_with(game, 2).is_empty()

  expect clashing_with(played([:sourdough], [:brioche], [(0, 9), (1, 12)]), 0).is_empty()
}

test "through a random game, the clashes match a search of every two plans" {
  set_time_limit(120s)

  // The first twenty games are in the empty kitchen, and the rest go round all four.
  seed = each(0..32)
  var rng = random.new(seed)
  lists = deal(each(Workload.all), edit rng)
  var game =
    Game(lists.blue, lists.red, kitchen: standard_kitchens[if seed < 20 { 0 } else { seed % 4 }])
  while rng.choice(game.moves()) is some(move) {
    before = copy game
    game.play(move)
    var fresh = List<Pair>()
    for first in positions(game) {
      others = positions(game).filter(other => model.do_clash(game, first, other))
      expect clashing_with(game, first) == others
      for second in others {
        if first < second and not model.do_clash(before, first, second) {
          fresh.push(Pair { first, second })
        }
      }
    }

    expect new_clashes(before, game) == fresh
  }
}
