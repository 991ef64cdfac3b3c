// The match that's being played, which is kept in the browser, and the rival's part in it.
import random
import storage
import ../rules/deal { Workload, can_deal, deal, even_deal }
import ../rules/game { Move }
import ../rules/kitchen { Kitchen }
import ../rules/matches { Match, MatchLength, read_match, salvage_record }
import ../rules/morning { Morning }
import ../rules/record { Record }
import ../rules/rival { Rival }

const first_morning = Morning {
  rival: :apprentice,
  deal: even_deal([:sourdough, :brioche, :pita], [:croissant, :rye, :pretzel])
    else panic("both lists make 16 loaves"),
}

// The rival needs far less, but a person needs time to see their own booking land.
const thinking_time = 1100ms

// A save now holds a whole match, but it was once a single morning, which was called a round. The
// key has to stay, since it's where every player's game and record already are.
const save_key = "round"

var salvaged = salvage_record(Storage.get(:local, save_key) else "")
live stand_in = Match.single(first_morning, past: @salvaged else Record())

live saved = storage.slot(save_key, @stand_in, from_text: read_match)
pub live current_match = @saved.value
pub live morning = @current_match.today

// The first morning is standing in for saved text that can't be read. A tab that has a morning of
// its own goes on with that, whatever is saved.
pub live is_save_lost = @saved.is_unreadable and @saved.found is none
pub live is_record_lost = @is_save_lost and @salvaged is none

live replay = @morning.replay() else panic("a morning only takes moves that are allowed")
pub live game = @replay.game
pub live effects = @replay.effects
pub live turn = @game.turn()
pub live is_persons_turn = @turn is some(baker) and @morning.is_person(baker)
pub live record = @current_match.record()
pub live can_undo = @morning.undone() is not none

pub fn book(move: Move) {
  seen = copy @current_match
  @saved.change(it => it.play(move, seen))
}

// Returns false if another tab has saved a match that this one missed. That match then shows here.
fn replace_match(next: Match) -> Bool {
  seen = copy @current_match
  @saved.change(it => it.replace(next, seen))
}

pub fn undo() {
  if @current_match.undone() is some(earlier) { _ = replace_match(earlier) }
}

// Returns false if it finds a newer match, as `replace_match` does.
pub fn start(rival: Rival?, workload: Workload, kitchen: Kitchen, length: MatchLength) -> Bool {
  var rng = fresh_rng()
  opening = Morning { rival, deal: deal(workload, edit rng, kitchen: kitchen), kitchen: kitchen }
  replace_match(@current_match.followed_by(opening, length))
}

pub fn swap_lists() {
  if @current_match.swapped() is some(next) { _ = replace_match(next) }
}

pub fn next_morning() {
  var rng = fresh_rng()
  (workload, kitchen) = (@morning.deal.workload(), @morning.kitchen.next())

  // Only lists that were saved by hand can fit a kitchen that has no deal of their length.
  fresh = if can_deal(workload, kitchen) {
    deal(workload, edit rng, kitchen: kitchen)
  } else {
    @morning.deal
  }

  if @current_match.next_morning(fresh) is some(next) { _ = replace_match(next) }
}

fn fresh_rng() -> random.Rng { random.new(Random.bytes(8).load_le64(0)) }

pub fn choice_of(rival: Rival) -> Move? {
  var rng = fresh_rng()
  rival.choose(@game, edit rng)
}

task play_for_rival {
  run while not @is_persons_turn
  restart on @current_match

  rival = @morning.rival else return
  await sleep(thinking_time)
  if choice_of(rival) is some(move) { book(move) }
}
