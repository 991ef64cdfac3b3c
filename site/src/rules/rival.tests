import ./deal { deal }
import ./helpers { played }

test "a good rival bakes its pita where that ruins the rye" (seed: u8) {
  var rng = random.new(seed)
  game = played([:pita], [:rye], [(0, 1), (1, 0), (0, 6), (1, 4)])
  move = each(Rival.baker, Rival.master).choose(game, edit rng)
  expect move?.start == 9 or move?.start == 10
}

test "a good rival bakes its rye before the pita can ruin it" (seed: u8) {
  var rng = random.new(seed)
  game = played([:rye, :focaccia], [:pita], [(0, 0), (2, 1), (0, 4), (2, 6)])
  expect each(Rival.baker, Rival.master).choose(game, edit rng)?.batch == 0
}

// Plays each deal from both sides. An illegal move fails the test.
fn games_won(one: Rival, other: Rival, games: Int) -> Int {
  var won = 0
  for morning in 0..games {
    var rng = random.new(morning / 2)
    lists = deal(:busy, edit rng)
    side: Baker = if morning % 2 == 0 { :blue } else { :red }
    var game = Game(lists.blue, lists.red)
    while game.turn() is some(baker) {
      rival = if baker == side { one } else { other }
      game.play(rival.choose(game, edit rng) else panic("{rival.label} found no move"))
    }

    if game.loaves(side) > game.loaves(side.other()) { won += 1 }
  }

  won
}

test "each rival wins most games against the one below it" {
  set_time_limit(120s)
  expect games_won(:baker, :apprentice, 40) > 20
  expect games_won(:master, :baker, 8) > 4
}
