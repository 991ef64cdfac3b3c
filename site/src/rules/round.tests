test "a move that was chosen for an earlier round is dropped, even if it's allowed now" {
  start = Round {
    rival: none,
    deal: deal.even_deal([:brioche], [:rye]) else panic("both make 6 loaves"),
  }

  var round = copy start
  round.play(Move { batch: 0, start: 0 }, start)
  round.play(Move { batch: 1, start: 5 }, start)
  expect round.moves == [Move { batch: 0, start: 0 }]
  expect read_round(json.encode(round)) == round
}

fn is_read(blue: [Text], red: [Text]) -> Bool {
  deal = "\{\"blue\":{json.encode(blue.list())},\"red\":{json.encode(red.list())}\}"
  read_round("\{\"deal\":{deal}\}") is not none
}

// Each deal that's refused here breaks just one rule, apart from the last.
test is_read {
  ["pita", "soda"], ["rye"]  => true
  ["pita"], ["rye"]          => false
  ["rye"], ["rye"]           => false
  ["pita", "pita"], ["soda"] => false
  ["soda"], ["pita", "pita"] => false
  [], []                     => false
  ["pita", "pita"], ["pita"] => false
}

test "a round that was saved before deals were checked reads back the same" {
  text = `{"rival":"apprentice","deal":{"blue":["sourdough","brioche","pita"],`
    + `"red":["croissant","rye","pretzel"]},"first":"blue",`
    + `"moves":[{"batch":0,"start":0},{"batch":5,"start":7}]}`
  expect read_round(text).map(round => json.encode(round)) == text
}
