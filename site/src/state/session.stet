// The round that's being played, which is kept in the browser, and the rival's part in it.
import random
import storage
import ../rules/deal { Workload, deal, even_deal }
import ../rules/game { Move }
import ../rules/rival { Rival }
import ../rules/round { Round, read_round }
import ../rules/shop { Setup }

const first_round = Round {
  rival: :apprentice,
  deal: even_deal([:sourdough, :brioche, :pita], [:croissant, :rye, :pretzel])
    else panic("both lists make 16 loaves"),
}

// The rival needs far less, but a person needs time to see their own booking land.
const thinking_time = 1100ms

live saved = storage.slot("round", first_round, from_text: read_round)
pub live round = @saved.value

// The first round is standing in for saved text that can't be read. A tab that has a round of its
// own goes on with that, whatever is saved.
pub live is_save_lost = @saved.is_unreadable and @saved.found is none

live replay = @round.replay() else panic("a round only takes moves that are allowed")
pub live game = @replay.game
pub live effects = @replay.effects
pub live turn = @game.turn()
pub live is_persons_turn = @turn is some(baker) and @round.is_person(baker)
pub live can_undo = @round.undone() is not none

pub fn book(move: Move) {
  seen = copy @round
  @saved.change(it => it.play(move, seen))
}

// Returns false if another tab has saved a round that this one missed. That round then shows here.
fn replace_round(next: Round) -> Bool {
  seen = copy @round
  @saved.change(it => it.replace(next, seen))
}

pub fn undo() {
  if @round.undone() is some(earlier) { _ = replace_round(earlier) }
}

// Returns false if it finds a newer round, as `replace_round` does.
pub fn start(rival: Rival?, workload: Workload, setup: Setup) -> Bool {
  var rng = fresh_rng()
  replace_round(Round { rival, deal: deal(workload, edit rng), setup })
}

pub fn swap_lists() { _ = replace_round(@round.swapped()) }

fn fresh_rng() -> random.Rng { random.new(Random.bytes(8).load_le64(0)) }

pub fn choice_of(rival: Rival) -> Move? {
  var rng = fresh_rng()
  rival.choose(@game, edit rng)
}

task play_for_rival {
  run while not @is_persons_turn
  restart on @round

  rival = @round.rival else return
  await sleep(thinking_time)
  if choice_of(rival) is some(move) { book(move) }
}
