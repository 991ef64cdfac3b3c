import random
import ./deal { Workload }
import ./matches { read_match }

// These tests read a morning that's saved by itself, as it was before there were matches.
fn read_morning(text: Str) -> Morning? { read_match(text)?.today }

fn is_read(blue: [Text], red: [Text]) -> Bool {
  deal = "\{\"blue\":{json.encode(blue.list())},\"red\":{json.encode(red.list())}\}"
  read_morning("\{\"deal\":{deal}\}") is not none
}

// Each deal that's refused here breaks just one rule, apart from the last.
test is_read {
  ["pita", "soda"], ["rye"]  => true
  ["pita"], ["rye"]          => false
  ["rye"], ["rye"]           => false
  ["pita", "pita"], ["soda"] => false
  ["soda"], ["pita", "pita"] => false
  [], []                     => false
  ["pita", "pita"], ["pita"] => false
}

test "a morning from before deals were checked reads back the same, in the empty kitchen" {
  text = `{"rival":"apprentice","deal":{"blue":["sourdough","brioche","pita"],`
    + `"red":["croissant","rye","pretzel"]},"first":"blue",`
    + `"moves":[{"batch":0,"start":0},{"batch":5,"start":7}]}`
  expect read_morning(text).map(morning => json.encode(morning))
    == text.replace(`}]}`, `}],"setup":"empty"}`)
}

test "through a random morning, saving loses nothing and Undo goes back to a person's last turn" (
  rival: Rival?,
  first: Baker,
  workload: Workload,
  kitchen: Kitchen,
  seed: u32,
) {
  var rng = random.new(seed)
  lists = deal.deal(
    if deal.can_deal(workload, kitchen) { workload } else { :quiet },
    edit rng,
    kitchen: kitchen,
  )
  var morning = Morning { rival, deal: lists, first, kitchen }
  var game = Game(morning.deal.blue, morning.deal.red, first: first, kitchen: kitchen)
  var before_person: Morning? = none
  while rng.choice(game.moves()) is some(move) {
    seen = copy morning
    if rival is none or game.turn() == :blue { before_person = seen }
    morning.play(move)
    game.play(move)
    expect morning.replay()?.game == game
    expect morning.undone() == before_person
    expect read_morning(json.encode(morning)) == morning
  }

  // Each spoiled batch is blamed on just one move.
  effects = morning.replay()?.effects else panic("it has just been replayed")
  for position, batch in game.batches {
    expect effects.count(effect => effect.spoiled.has(position)) == Int(not batch.is_booked())
  }
}

fn is_read_with_order(station: Str, start: Int, length: Int) -> Bool {
  order = json.fill(`{"station": ?, "start": ?, "length": ?}`, station, start, length)
  lists = `{"blue":["sourdough"],"red":["rye","pita"]}`
  read_morning("\{\"deal\":{lists},\"setup\":\{\"special_order\":{order}\}\}") is not none
}

// An order has to be 10 to 120 minutes long, end by 7:00, and leave room for the sourdough.
test is_read_with_order {
  "oven", 0, 12  => true
  "oven", 0, 13  => false
  "oven", 0, 0   => false
  "oven", -1, 3  => false
  "oven", 21, 3  => true
  "oven", 22, 3  => false
  "mixer", 0, 9  => true
  "mixer", 0, 10 => false
  "sink", 0, 1   => false
}
