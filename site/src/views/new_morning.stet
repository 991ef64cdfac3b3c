// The dialog that deals a new morning.
import widgets/dialog
import ../rules/deal { Workload }
import ../rules/matches { MatchLength }
import ../rules/rival { Rival }
import ../rules/shop { Setup, standard_setups }
import ../scene/figure { Figure }
import ../state/session
import ../words

table reputation(rival: Rival) -> Str {
  :apprentice => "The apprentice. Eager, and a little careless."
  :baker      => "The head baker. Sees your answer coming."
  :master     => "The master. Plans six bookings ahead."
}

pub view NewMorning(on.close) {
  var rival = session.round.rival
  var workload = session.round.deal.workload()
  var setup = Setup.empty
  var length = MatchLength.single
  var was_behind = false
  live is_in_a_match =
    session.current_match.length != :single and session.current_match.final_scores() is none

  fn start() {
    if session.start(@rival, @workload, @setup, @length) { on.close() } else { @was_behind = true }
  }

  <dialog.Dialog class="wide-dialog" aria-label="A new morning" on.close={on.close()}>
    <form on.submit={start()}>
      <h2>"A new morning"</h2>
      <fieldset>
        <legend>"Who shares the kitchen?"</legend>
        <div class="choices">
          for rival in Rival.all { <RivalChoice rival={rival} chosen={edit @rival}/> }
          <RivalChoice rival={none} chosen={edit @rival}/>
        </div>
      </fieldset>
      <fieldset>
        <legend>"How long are the lists?"</legend>
        <div class="choices">
          for workload in Workload.all {
            <Choice
              group="workload"
              label={workload.label}
              is_chosen={@workload == workload}
              on.choose={@workload = workload}
            >
              <small>"{workload.recipes_each} recipes each"</small>
            </Choice>
          }
        </div>
      </fieldset>
      <fieldset>
        <legend>"What has the shop booked?"</legend>
        <div class="choices">
          for setup in standard_setups key setup.label() {
            <Choice
              group="kitchen"
              label={setup.label()}
              is_chosen={@setup == setup}
              on.choose={@setup = setup}
            >
              if setup.jobs().is_empty() { <small>"No jobs"</small> }
              for i, job in setup.jobs() key i {
                <small>"{job.station.label} {job.time().clock_times()}"</small>
              }
            </Choice>
          }
        </div>
      </fieldset>
      <fieldset>
        <legend>"How many mornings?"</legend>
        <div class="choices">
          for length in MatchLength.all {
            <Choice
              group="mornings"
              label={length.label}
              is_chosen={@length == length}
              on.choose={@length = length}
            />
          }
        </div>
      </fieldset>
      if @was_behind {
        <small role="alert">"There’s a newer game from another tab. Deal again to end it."</small>
      } else if @is_in_a_match {
        <small>"This ends the match you’re in."</small>
      } else if session.can_undo and session.turn is not none {
        <small>"This ends the game you’re in."</small>
      }
      <footer>
        <button type="button" on.click={on.close()}>"Cancel"</button>
        <button class="primary">"Deal the recipes"</button>
      </footer>
    </form>
  </dialog.Dialog>
}

view Choice(group: Literal, label: Str, is_chosen: Bool, children: view() = view() {}, on.choose) {
  <label class="choice">
    <input
      type="radio"
      name={group}
      aria-label={label}
      checked={is_chosen}
      on.change={on.choose()}
    />
    <strong>{label}</strong>
    children()
  </label>
}

view RivalChoice(rival: Rival?, edit chosen: Rival?) {
  <Choice
    group="rival"
    label={rival?.label else "A friend"}
    is_chosen={@chosen == rival}
    on.choose={@chosen = rival}
  >
    <svg viewBox="-42 106 84 84" aria-hidden="true">
      <Figure baker={:red} rival={rival} x={0.0} mood={:calm}/>
    </svg>
    <small>{rival.map(it => reputation(it)) else "Take turns on this screen."}</small>
    if rival is some(known) {
      <small class="record">
        <span class="sr-only">"Your matches: "</span>{words.record_against(session.record, known)}
      </small>
    }
  </Choice>
}
