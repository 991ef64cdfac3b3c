// The line above the timeline, which says whose turn it is and what a booking would do.
import icons { Icon }
import ../state/aim
import ../state/session
import ../words

const first_advice = "Choose a + to start it there, or pick another of your recipes."

pub view Prompt() {
  baker = session.turn else return

  <div class="prompt baker-{baker.name}">
    <small class="in-words">
      if aim.batch is some(position) { {words.method(session.game.batches[position].recipe)} }
    </small>
    <div role="status"><Headline/><Detail/></div>
    <div class="controls">
      <button
        class="icon"
        aria-label="Earlier"
        disabled={aim.batch is none}
        on.click={aim.nudge(:earlier)}
      >
        <Icon name={icons.chevron_left}/>
      </button>
      <button
        class="icon"
        aria-label="Later"
        disabled={aim.batch is none}
        on.click={aim.nudge(:later)}
      >
        <Icon name={icons.chevron_right}/>
      </button>
      <button class="primary" disabled={aim.trial is none} on.click={aim.confirm()}>
        "Book it"
      </button>
    </div>
  </div>
}

view Headline() {
  <strong>
    if aim.trial is some(trial) {
      {words.proposal(trial.effect.booking)}
    } else if aim.batch is some(position) {
      {words.instruction(session.morning, session.game.batches[position])}
    } else {
      "{words.name(session.morning, :red)} is thinking…"
    }
  </strong>
}

pub view Detail() {
  live effect = if aim.trial is some(trial) { some(trial.effect) } else { session.effects.last() }

  <p class.spoils={@effect is some(effect) and not effect.spoiled.is_empty()}>
    if aim.trial is some(trial) {
      {words.forecast(session.morning, session.game, trial.game, trial.effect)}
    } else if @effect is some(effect) {
      {words.report(session.morning, session.game, effect)}
    } else {
      {first_advice}
    }
  </p>
}
