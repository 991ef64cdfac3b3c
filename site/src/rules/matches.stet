// A match is all that's saved: this morning, the loaves of the mornings that have been left, and
// the record of the matches before it.
import json { Json }
import ./batch { Baker }
import ./game { Move }
import ./kitchen { standard_kitchens }
import ./plans
import ./recipes { Bread }
import ./record { Outcome, Record }
import ./rival { Rival }
import ./morning as morning { Morning, Score }

// A single morning is kept as a match of one.
pub table MatchLength | label: Str    | mornings: Size {
  single              | "One morning" | 1
  two                 | "Match of 2"  | 2
  four                | "Match of 4"  | 4
  six                 | "Match of 6"  | 6
}

// These rules are also tested when a saved match is read, which is set aside if it breaks one.
pub type Match {
  pub readonly today: Morning,
  pub readonly length: MatchLength,
  pub readonly earlier: List<Score>,
  // This match only joins it on being replaced, in that same save, so it can't be counted twice.
  past: Record = Record(),
}
  claim @earlier.size < @length.mornings
  // Blue opens the first morning of each pair, and Red opens the second.
  claim @length == :single or (@today.first == :blue) == (@earlier.size % 2 == 0)

// Before there were matches, a morning was saved by itself.
pub Match is Json {
  is_saved = true
  version = 2
  fn upgrade(take old: Morning) -> Match { Match.single(old) }
}

pub fn Match.single(take today: Morning, take past: Record = Record()) -> Match {
  Match { today, length: :single, earlier: [], past }
}

// Saved text may have been changed by hand, so it only counts if it replays by the rules.
pub fn read_match(text: Str) -> Match? {
  claim if result is some(found) { found.today.replay() is not none }

  // No match that keeps the rules is turned away, or comes back changed.
  claim if json.try_decode<Match>(text) is some(saved) and saved.today.replays() { result == saved }

  found = try json.try_decode<Match>(text)
  if found.today.replay() is none { return none }
  found
}

// The record outlasts a game that can't be read, so long as it can still be read itself.
pub fn salvage_record(text: Str) -> Record? {
  saved = json.parse(text) catch _ { return none }

  // Without its counts, a damaged record would be read as an empty one.
  if not saved.at("past").at("counts").has_value() { return none }
  saved.at("past").decode<Record>() catch _ { return none }
}

// The page only calls it a match if it has several mornings.
pub fn Match.is_single_morning(self) -> Bool { @length == :single }

// A match of several mornings is under way from its deal until its last booking.
pub fn Match.is_under_way(self) -> Bool {
  claim result
    == (@length != :single and (@earlier.size + 1 < @length.mornings or @today.score() is none))

  not @is_single_morning() and @final_scores() is none
}

pub fn Match.is_last_morning(self) -> Bool { @earlier.size + 1 == @length.mornings }

// Makes a move that was chosen while looking at `seen`. It's dropped if the match has moved on
// since then, as it may have in another tab, or if the rules don't allow it.
pub fn Match.play(edit self, move: Move, seen: Match) {
  spec is_taken =
    old (self == seen and @today.replay() is some(replay) and replay.game.is_legal(move))
  claim @today.moves == if is_taken { old @today.moves + [move] } else { old @today.moves }
  claim identical(self, Match { ..old self, today: Morning { ..old @today, moves: @today.moves } })
  claim if old @today.replays() { @today.replays() }

  if self == seen { @today.play(move) }
}

// Gives way to `next`, which was chosen while looking at `seen`. If the match has moved on since
// then, it's kept as it is, so that nobody erases a game that they haven't seen.
pub fn Match.replace(edit self, next: Match, seen: Match) -> Bool {
  claim result == (old self == seen)
  claim self == if result { next } else { old self }

  if self != seen { return false }
  self = next
  true
}

// Undo never reaches an earlier morning.
pub fn Match.undone(self) -> Match? {
  claim result?.today == @today.undone()
  claim if result is some(back) { back == Match { ..self, today: back.today } }

  // It takes a finished match off the record again.
  claim if result is some(back) { back.final_scores() is none }

  Match { ..self, today: try @today.undone() }
}

// It's none in a match of several mornings, which swaps the lists by itself.
pub fn Match.swapped(self) -> Match? {
  claim (result is none) == (@length != :single)
  claim if result is some(next) { next == Match { ..self, today: @today.swapped() } }

  if not @is_single_morning() { return none }
  Match { ..self, today: @today.swapped() }
}

// It's none until today's last booking, and on the last morning. A new pair is dealt from `seed`.
pub fn Match.next_morning(self, seed: u64) -> Match? {
  claim (result is none) == (@today.score() is none or @earlier.size + 1 == @length.mornings)

  // Today's loaves are added once, and no earlier morning changes.
  claim if result is some(next) and @today.score() is some(score) {
    next.earlier == @earlier + [score]
      and next.length == @length
      and next.past == @past
      and next.today.rival == @today.rival
      and next.today.moves.is_empty()
  }

  // A pair's second morning has its kitchen and the lists swapped. The next pair moves on,
  // unless it has a special order.
  claim if result?.today is some(next) {
    if @earlier.size % 2 == 0 {
      next.kitchen == @today.kitchen
        and next.deal.blue == @today.deal.red
        and next.deal.red == @today.deal.blue
    } else {
      next.deal == @today.deal.dealt_afresh(next.kitchen, seed) and match @today.kitchen {
        :special_order(_) => next.kitchen == @today.kitchen
        else => any i in 0..4 {
          @today.kitchen == standard_kitchens[i] and next.kitchen == standard_kitchens[(i + 1) % 4]
        }
      }
    }
  }

  // No morning of a match has lists that don't fit its kitchen.
  claim if result is some(next) { next.today.replays() }

  if @is_last_morning() { return none }
  score = try @today.score()
  today = if @today.first == :blue {
    @today.swapped()
  } else {
    kitchen = @today.kitchen.next()
    prove every bread: Bread { kitchen is :special_order(_) or kitchen.has_room_for(bread) } by {
      plans.every_recipe_fits_a_standard_kitchen(bread, kitchen)
    }

    Morning { rival: @today.rival, deal: @today.deal.dealt_afresh(kitchen, seed), kitchen }
  }

  Match { ..self, today, earlier: @earlier + [score] }
}

// The new game that takes this one's place.
pub fn Match.followed_by(self, take opening: Morning, length: MatchLength) -> Match {
  proved require opening.first == :blue and opening.moves.is_empty()
  claim result.today == opening and result.length == length and result.earlier.is_empty()

  // The record outlasts a new game, which neither adds a match to it nor takes one off.
  claim every rival: Rival {
    every outcome: Outcome {
      result.record().count(rival, outcome) == @record().count(rival, outcome)
    }
  }

  Match { today: opening, length, earlier: [], past: @record() }
}

// Each morning's loaves so far. Today's come last, if they're asked for and nothing's left to book.
pub fn Match.scores(self, with_today: Bool) -> List<Score> {
  claim result
    == if with_today and @today.score() is some(score) { @earlier + [score] } else { @earlier }

  if with_today and @today.score() is some(score) { return @earlier + [score] }
  @earlier
}

// Every morning's loaves, from a match's last booking on. It's always none for a single morning.
pub fn Match.final_scores(self) -> List<Score>? {
  claim (result is not none)
    == (@length != :single and @earlier.size + 1 == @length.mornings and @today.score() is not none)
  claim if result is some(all) { all == @scores(true) and all.size == @length.mornings }

  if @is_single_morning() or not @is_last_morning() { return none }
  @earlier + [try @today.score()]
}

// It's a finished match of several mornings against this rival, and that's how the person did.
spec fn Match.counts_as(self, rival: Rival, outcome: Outcome) -> Bool {
  scores = @final_scores() else return false
  lead = total(scores, :blue) - total(scores, :red)
  @today.rival == rival and match outcome {
    :won => lead > 0
    :lost => lead < 0
    :tied => lead == 0
  }
}

// The matches before this one, and this one for as long as it's finished.
pub fn Match.record(self) -> Record {
  claim every rival: Rival {
    every outcome: Outcome {
      result.count(rival, outcome) == @past.count(rival, outcome) + Int(@counts_as(rival, outcome))
    }
  }

  var record = @past
  if @today.rival is some(rival) and @final_scores() is some(scores) {
    (own, rivals) = (total(scores, :blue), total(scores, :red))
    record.add(rival, if own > rivals { :won } else if own < rivals { :lost } else { :tied })
  }

  record
}

pub fn total(scores: [Score], baker: Baker) -> Int {
  claim result == scores.sum(score => Int(if baker == :blue { score.blue } else { score.red }))

  scores.sum(score => Int(score.of(baker)))
}
