import random { Rng }
import ./deal { Deal, Workload }
import ./kitchen { Kitchen }

fn begin(opening: Morning, length: MatchLength) -> Match {
  Match.single(opening).followed_by(opening, length)
}

// A match in any position, without playing the earlier mornings. Page tests use it too.
pub fn match_at(length: MatchLength, earlier: [(Size, Size)], today: Morning) -> Match {
  Match { today, length, earlier: earlier.map(((blue, red)) => Score { blue, red }) }
}

// The same match, with these lists in place of today's.
pub fn with_lists(current: Match, lists: Deal) -> Match {
  Match { ..current, today: Morning { ..current.today, deal: lists } }
}

fn short_morning() -> Morning {
  Morning { rival: none, deal: deal.even_deal([:brioche], [:rye]) else panic("both make 6 loaves") }
}

test "a move that was chosen for an earlier morning is dropped, even if it's allowed now" {
  start = Match.single(short_morning())
  var current = copy start
  current.play(Move { batch: 0, start: 0 }, start)
  current.play(Move { batch: 1, start: 5 }, start)
  expect current.today.moves == [Move { batch: 0, start: 0 }]
  expect read_match(json.encode(current)) == current
}

test "a saved match is refused if it has too many mornings, or the wrong baker opens" {
  text = json.encode(begin(short_morning(), :two))
  score = `{"blue":6,"red":0}`
  red_opens = text.replace(`"first":"blue"`, `"first":"red"`)
  expect read_match(red_opens.replace(`"earlier":[]`, "\"earlier\":[{score}]")) is not none
  expect read_match(red_opens) is none
  expect read_match(text.replace(`"earlier":[]`, "\"earlier\":[{score},{score}]")) is none
}

// Books at random until nothing is left, and returns each baker's loaves by their own count.
fn play_out(edit current: Match, edit rng: Rng) -> (Int, Int) {
  var game = current.today.replay()?.game else panic("it replays")
  while rng.choice(game.moves()) is some(move) {
    expect current.next_morning(0) is none
    expect current.scores(true) == current.earlier
    seen = copy current
    current.play(move, seen)
    game.play(move)
  }

  (game.loaves(:blue), game.loaves(:red))
}

test "a random match goes by pairs, keeps every morning's loaves, and outlasts saving" (
  rival: Rival?,
  length: MatchLength,
  kitchen: Kitchen,
  seed: u32,
) {
  kitchens = ["Empty", "Café order", "Cold oven", "Wedding cake", "Empty", "Café order"]
  var rng = random.new(seed)
  var lists = deal.deal(Workload.quiet, edit rng, kitchen: kitchen)
  var current = begin(Morning { rival, deal: lists, kitchen }, length)
  var loaves = List<(Int, Int)>()
  for morning in 0..length.mornings {
    is_second = morning % 2 == 1
    if kitchens.find(kitchen.label()) is some(first) {
      expect current.today.kitchen.label() == kitchens[first + morning / 2]
    } else {
      expect current.today.kitchen == kitchen
    }

    expect current.today.deal == if is_second { lists.swapped() } else { lists }
    expect (current.today.first == :red) == is_second and current.today.rival == rival
    expect current.undone() is none

    loaves.push(play_out(edit current, edit rng))
    scores = current.scores(true)
    expect scores.map(it => (Int(it.blue), Int(it.red))) == loaves
    expect total(scores, :blue) == loaves.sum(it => it.0)
    expect total(scores, :red) == loaves.sum(it => it.1)
    expect read_match(json.encode(current)) == current

    next_seed = u64(rng.below(1_000_000))
    var dealer = random.new(next_seed)
    if is_second {
      lists = deal.deal(Workload.quiet, edit dealer, kitchen: kitchen)
    }

    next = current.next_morning(next_seed)
    expect (next is none) == (morning == length.mornings - 1)
    if next is some(following) { current = copy following }
  }
}

test "through random matches, the record has each one that was finished against a rival" (
  games: [(Rival?, MatchLength, Bool); 4],
  seed: u32,
) {
  var rng = random.new(seed)
  var current = Match.single(short_morning()), finished = List<(Rival, Outcome)>()
  for (rival, length, is_abandoned) in games {
    lists = deal.deal(Workload.quiet, edit rng)
    current = current.followed_by(Morning { rival, deal: lists }, length)
    before = current.record()
    var lead = 0
    for morning in 0..length.mornings {
      if morning > 0 {
        current = current.next_morning(seed) else panic("the morning is over")
      }

      expect current.record() == before
      (blue, red) = play_out(edit current, edit rng)
      lead += blue - red
    }

    if is_abandoned {
      current = current.undone() else panic("a person has booked")
    } else if rival is some(known) and length != :single {
      finished.push((known, if lead == 0 { :tied } else if lead > 0 { :won } else { :lost }))
    }

    current = read_match(json.encode(current)) else panic("it has just been saved")
    for known in Rival.all {
      for outcome in Outcome.all {
        expect current.record().count(known, outcome)
          == finished.count(it => it == (known, outcome))
      }
    }
  }
}
