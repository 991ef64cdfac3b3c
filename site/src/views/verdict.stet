// Who won, once the shop has opened.
import ../state/session
import ../words

pub view Verdict(on.new_morning) {
  current = session.current_match

  <section class="verdict">
    <hgroup role="alert">
      <h2>{words.verdict(session.morning, session.game)}</h2>
      if current.final_scores() is some(scores) {
        <h2 class="match">{words.match_verdict(session.morning, scores)}</h2>
      }
    </hgroup>
    <div>
      if current.is_single_morning() {
        <button on.click={session.swap_lists()}>"Swap lists"</button>
      }
      if current.is_last_morning() {
        <button class="primary" on.click={on.new_morning()}>"Play again"</button>
      } else {
        <button class="primary" on.click={session.next_morning()}>"Next morning"</button>
      }
    </div>
  </section>
}
