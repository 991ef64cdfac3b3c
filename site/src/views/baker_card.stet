// A baker's loaves so far. A rival's card has its latest remark, and a person's has some advice.
import ../banter
import ../rules/batch { Baker }
import ../rules/outlook
import ../state/session
import ../words

pub view BakerCard(baker: Baker) {
  live tally = outlook.tally(session.game, baker)

  <section class="baker-card baker-{baker.name}" class.has-turn={session.turn == baker}>
    <h2>{words.name(session.morning, baker)}</h2>
    <dl>
      <div><dt>"loaves safe"</dt><dd>{@tally.safe}</dd></div>
      <div><dt>"in play"</dt><dd>{@tally.in_play}</dd></div>
      <div><dt>"spoiled"</dt><dd>{@tally.spoiled}</dd></div>
    </dl>
    if baker == :red and session.morning.rival is some(rival) {
      <p class="remark">"“{banter.remark(rival, session.game, session.effects)}”"</p>
    } else {
      <p>{words.advice(session.game, baker)}</p>
    }
  </section>
}
