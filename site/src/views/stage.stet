// What's between the masthead and the timeline: a match's scoreboard, the bakery, the bakers' cards
// and the verdict.
import ../scene/bakery { Bakery }
import ../state/playback
import ../state/session
import ./baker_card { BakerCard }
import ./scoreboard { Scoreboard }
import ./verdict { Verdict }

const scoreboard_id = "scoreboard"
const stage_id = "stage"

live has_scoreboard = not session.current_match.is_single_morning()

// The bakers' cards make way for the scene when the morning is played.
pub view Stage(on.new_morning) {
  if @has_scoreboard { <Scoreboard id={scoreboard_id}/> }
  <div id={stage_id} class="stage" class.booking={not playback.has_begun}>
    if not playback.has_begun { <BakerCard baker={:blue}/> }
    <Bakery/>
    if not playback.has_begun { <BakerCard baker={:red}/> }
    if playback.is_over { <Verdict on.new_morning={on.new_morning()}/> }
  </div>
}

// This scrolls no further than it has to. The masthead is just above, and its Undo would come to
// rest under the pointer. The last scroll wins in a window that's too short for both, so the bakery
// comes after the scoreboard.
pub fn scroll_into_view() {
  if @has_scoreboard { Window.scroll_into_view(scoreboard_id) }
  Window.scroll_into_view(stage_id)
}
