// Who won, once the shop has opened.
import ../state/session
import ../words

pub view Verdict(on.new_morning) {
  <section class="verdict">
    <h2 role="alert">{words.verdict(session.round, session.game)}</h2>
    <div>
      <button on.click={session.swap_lists()}>"Swap lists"</button>
      <button class="primary" on.click={on.new_morning()}>"Play again"</button>
    </div>
  </section>
}
