// How a match stands. Today's loaves would give the verdict away, so they only show along with it.
import ../rules/batch { Baker }
import ../rules/matches
import ../state/playback
import ../state/session
import ../words

pub view Scoreboard(...section) {
  live scores = session.current_match.scores(playback.is_over)

  current = session.current_match

  <section class="scoreboard" aria-label="Scoreboard" ...>
    <h2>"Morning {current.earlier.size + 1} of {current.length.mornings}"</h2>
    <p class="kitchen">
      <span class="wide-only">"Kitchen: "</span>{session.morning.kitchen.label()}
    </p>
    <ol>
      for index, score in @scores key index {
        <li>
          <span class="wide-only">"Morning "</span>"{index + 1}: "
          <b class="baker-blue">{score.blue}</b>"–"<b class="baker-red">{score.red}</b>
        </li>
      }
    </ol>
    <p class="totals">
      "Total"
      for baker in Baker.all {
        <b class="baker-{baker.name}">
          "{words.name(session.morning, baker)} {matches.total(@scores, baker)}"
        </b>
      }
    </p>
  </section>
}
