import random
import ./deal { Workload }

test "a move that was chosen for an earlier round is dropped, even if it's allowed now" {
  start = Round {
    rival: none,
    deal: deal.even_deal([:brioche], [:rye]) else panic("both make 6 loaves"),
  }

  var round = copy start
  round.play(Move { batch: 0, start: 0 }, start)
  round.play(Move { batch: 1, start: 5 }, start)
  expect round.moves == [Move { batch: 0, start: 0 }]
  expect read_round(json.encode(round)) == round
}

fn is_read(blue: [Text], red: [Text]) -> Bool {
  deal = "\{\"blue\":{json.encode(blue.list())},\"red\":{json.encode(red.list())}\}"
  read_round("\{\"deal\":{deal}\}") is not none
}

// Each deal that's refused here breaks just one rule, apart from the last.
test is_read {
  ["pita", "soda"], ["rye"]  => true
  ["pita"], ["rye"]          => false
  ["rye"], ["rye"]           => false
  ["pita", "pita"], ["soda"] => false
  ["soda"], ["pita", "pita"] => false
  [], []                     => false
  ["pita", "pita"], ["pita"] => false
}

test "a round that was saved before deals were checked reads back the same, in the empty kitchen" {
  text = `{"rival":"apprentice","deal":{"blue":["sourdough","brioche","pita"],`
    + `"red":["croissant","rye","pretzel"]},"first":"blue",`
    + `"moves":[{"batch":0,"start":0},{"batch":5,"start":7}]}`
  expect read_round(text).map(round => json.encode(round))
    == text.replace(`}]}`, `}],"setup":"empty"}`)
}

test "through a random round, saving loses nothing and Undo goes back to a person's last turn" (
  rival: Rival?,
  first: Baker,
  workload: Workload,
  setup: Setup,
  seed: u32,
) {
  var rng = random.new(seed)
  var round = Round { rival, deal: deal.deal(workload, edit rng), first, setup }
  var game = Game(round.deal.blue, round.deal.red, first: first, setup: setup)
  var before_person: Round? = none
  while rng.choice(game.moves()) is some(move) {
    seen = copy round
    if rival is none or game.turn() == :blue { before_person = seen }
    round.play(move, seen)
    game.play(move)
    expect round.replay()?.game == game
    expect round.undone() == before_person
    expect read_round(json.encode(round)) == round
  }

  // Each spoiled batch is blamed on just one move.
  effects = round.replay()?.effects else panic("it has just been replayed")
  for position, batch in game.batches {
    expect effects.count(effect => effect.spoiled.has(position)) == Int(not batch.is_booked())
  }
}
