// The match that's being played, what a player can do to it, and the rival's part in it.
import random
import ../rules/deal { Workload, deal }
import ../rules/game { Move }
import ../rules/kitchen { Kitchen }
import ../rules/matches { MatchLength }
import ../rules/morning { Morning }
import ../rules/rival { Rival }
import ./save

// The rival needs far less, but a person needs time to see their own booking land.
const thinking_time = 1100ms

pub live current_match = save.current_match
pub live morning = @current_match.today

live replay = @morning.replay() else panic("a morning only takes moves that are allowed")
pub live game = @replay.game
pub live effects = @replay.effects
pub live turn = @game.turn()
pub live is_persons_turn = @turn is some(baker) and @morning.is_person(baker)
pub live record = @current_match.record()
pub live can_undo = @morning.undone() is not none

// What a new deal would cut short. A single morning only counts once a person has booked in it.
pub type Stake = whole_match | single_game

pub live stake: Stake? = if @current_match.is_under_way() {
  :whole_match
} else if @can_undo and @turn is not none {
  :single_game
} else {
  none
}

pub fn book(move: Move) { save.add_move(move) }

pub fn undo() {
  if @current_match.undone() is some(earlier) { _ = save.replace_match(earlier) }
}

// Returns false if it finds a newer match, as `save.replace_match` does.
pub fn start(rival: Rival?, workload: Workload, kitchen: Kitchen, length: MatchLength) -> Bool {
  var rng = random.new(fresh_seed())
  opening = Morning { rival, deal: deal(workload, edit rng, kitchen: kitchen), kitchen }
  save.replace_match(@current_match.followed_by(opening, length))
}

pub fn swap_lists() {
  if @current_match.swapped() is some(next) { _ = save.replace_match(next) }
}

pub fn next_morning() {
  if @current_match.next_morning(fresh_seed()) is some(next) { _ = save.replace_match(next) }
}

fn fresh_seed() -> u64 { Random.bytes(8).load_le64(0) }

pub fn choice_of(rival: Rival) -> Move? {
  var rng = random.new(fresh_seed())
  rival.choose(@game, edit rng)
}

task play_for_rival {
  run while not @is_persons_turn
  restart on @current_match

  rival = @morning.rival else return
  await sleep(thinking_time)
  if choice_of(rival) is some(move) { book(move) }
}
