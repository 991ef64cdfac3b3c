test "a move that was chosen for an earlier round is dropped, even if it's allowed now" {
  start = Round { rival: none, deal: Deal { blue: [:brioche], red: [:rye] } }
  var round = copy start
  round.play(Move { batch: 0, start: 0 }, start)
  round.play(Move { batch: 1, start: 5 }, start)
  expect round.moves == [Move { batch: 0, start: 0 }]
  expect read_round(json.encode(round)) == round
}
