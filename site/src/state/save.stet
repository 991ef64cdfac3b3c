// Keeps the match in the browser, where all its tabs share it, and rescues what it can from a save
// that can't be read.
import storage
import ../rules/deal { even_deal }
import ../rules/game { Move }
import ../rules/matches { Match, read_match, salvage_record }
import ../rules/morning { Morning }
import ../rules/record { Record }

// A save now holds a whole match, but it was once a single morning, which was called a round. The
// key has to stay, since it's where every player's game and record already are.
const save_key = "round"

// This is played on a first visit, and in place of a save that can't be read.
const first_morning = Morning {
  rival: :apprentice,
  deal: even_deal([:sourdough, :brioche, :pita], [:croissant, :rye, :pretzel])
    else panic("both lists make 16 loaves"),
}

// The record is rescued once, from the text that's there when the page opens. Nothing assigns this,
// but it has to be a var, since neither a const nor a live value may read the browser's storage.
var rescued_record = salvage_record(Storage.get(:local, save_key) else "")

live stand_in = Match.single(first_morning, past: @rescued_record else Record())
live saved = storage.slot(save_key, @stand_in, from_text: read_match)

pub live current_match = @saved.value

pub type Loss = game | game_and_record

// What was lost, for as long as the first morning stands in for a save that can't be read. A tab
// that already has a match goes on with that, whatever is saved, and so loses nothing.
pub live loss: Loss? = if @saved.is_unreadable and @saved.found is none {
  if @rescued_record is none { :game_and_record } else { :game }
} else {
  none
}

// The move is dropped if another tab has saved a match that this one missed. That then shows here.
pub fn add_move(move: Move) {
  seen = copy @current_match
  @saved.change(it => it.play(move, seen))
}

// Returns false if another tab has saved a match that this one missed. That match then shows here.
pub fn replace_match(next: Match) -> Bool {
  seen = copy @current_match
  @saved.change(it => it.replace(next, seen))
}
