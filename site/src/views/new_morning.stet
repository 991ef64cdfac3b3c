// The dialog that deals a new morning.
import widgets/dialog
import ../rules/deal { Workload }
import ../rules/equipment { Station }
import ../rules/kitchen { longest_order }
import ../rules/kitchen_choice { KitchenChoice, KitchenOption, Ruling, kitchen_options }
import ../rules/matches { MatchLength }
import ../rules/rival { Rival }
import ../rules/slots { clock_time, slot_count, slot_minutes }
import ../scene/figure { Figure }
import ../state/session
import ../words

const last_order_field = "order-length"

pub view NewMorning(on.close) {
  var rival = session.morning.rival
  var workload = session.morning.deal.workload()
  var kitchen = KitchenChoice(session.morning.kitchen)
  var length = MatchLength.single
  var was_behind = false
  live ruling = @kitchen.ruling(@workload)

  fn start() {
    // The focus brings the reason for a refusal into sight, since it's just under that field.
    :accepted(chosen) = @ruling else return Window.focus(last_order_field)
    if session.start(@rival, @workload, chosen, @length) { on.close() } else { @was_behind = true }
  }

  <dialog.Dialog class="wide-dialog" aria-label="A new morning" on.close={on.close()}>
    // Enter on any choice would send the form, so dealing is left to a button that doesn't send it.
    <form>
      <h2>"A new morning"</h2>
      <RivalChoices chosen={edit @rival}/>
      <WorkloadChoices chosen={edit @workload}/>
      <KitchenChoices chosen={edit @kitchen.option}>
        <OrderFields choice={edit @kitchen}/>
        <OrderNote ruling={@ruling} workload={@workload}/>
      </KitchenChoices>
      <LengthChoices chosen={edit @length}/>
      <Warning was_behind={@was_behind}/>
      <footer>
        <button type="button" on.click={on.close()}>"Cancel"</button>
        <button type="button" class="primary" on.click={start()}>"Deal the recipes"</button>
      </footer>
    </form>
  </dialog.Dialog>
}

view RivalChoices(edit chosen: Rival?) {
  <fieldset>
    <legend>"Who shares the kitchen?"</legend>
    <div class="choices">
      for rival in Rival.all { <RivalChoice rival={rival} chosen={edit @chosen}/> }
      <RivalChoice rival={none} chosen={edit @chosen}/>
    </div>
  </fieldset>
}

view RivalChoice(rival: Rival?, edit chosen: Rival?) {
  <Choice
    group="rival"
    label={rival?.label else "A friend"}
    is_chosen={@chosen == rival}
    takes_focus={@chosen == rival}
    on.choose={@chosen = rival}
  >
    <svg viewBox="-42 106 84 84" aria-hidden="true">
      <Figure baker={:red} rival={rival} x={0.0} mood={:calm}/>
    </svg>
    <small>{rival.map(it => reputation(it)) else "Take turns on this screen."}</small>
    if rival is some(known) {
      <small class="record">
        <span class="sr-only">"Your matches: "</span>{words.record_against(session.record, known)}
      </small>
    }
  </Choice>
}

table reputation(rival: Rival) -> Str {
  :apprentice => "The apprentice. Eager, and a little careless."
  :baker      => "The head baker. Sees your answer coming."
  :master     => "The master. Plans six bookings ahead."
}

view WorkloadChoices(edit chosen: Workload) {
  <fieldset>
    <legend>"How long are the lists?"</legend>
    <div class="choices">
      for workload in Workload.all {
        <Choice
          group="workload"
          label={workload.label}
          is_chosen={@chosen == workload}
          on.choose={@chosen = workload}
        >
          <small>"{workload.recipes_each} recipes each"</small>
        </Choice>
      }
    </div>
  </fieldset>
}

// The children only show while Special order is chosen.
view KitchenChoices(edit chosen: KitchenOption, children: view()) {
  <fieldset>
    <legend>"What has the shop booked?"</legend>
    <div class="choices">
      for option in kitchen_options key option.label() {
        <Choice
          group="kitchen"
          label={option.label()}
          is_chosen={@chosen == option}
          has_fields={option == :special_order}
          on.choose={@chosen = option}
        >
          <Jobs option={option}/>
        </Choice>
      }
    </div>
    if @chosen == :special_order { children() }
  </fieldset>
}

view Jobs(option: KitchenOption) {
  match option {
    :standard(kitchen) => {
      if kitchen.jobs().is_empty() { <small>"No jobs"</small> }
      for i, job in kitchen.jobs() key i {
        <small>"{job.station.label} {job.time().clock_times()}"</small>
      }
    }
    :special_order => <small>"One job, where you like"</small>
  }
}

view OrderFields(edit choice: KitchenChoice) {
  <div class="order">
    <label>
      "Equipment"
      <select value={edit @choice.station}>
        for station in Station.all { <option value={station.name}>{station.label}</option> }
      </select>
    </label>
    <label>
      "From"
      <select value={edit @choice.start}>
        for slot in 0..slot_count { <option value="{slot}">{clock_time(slot)}</option> }
      </select>
    </label>
    <label>
      "For"
      <select id={last_order_field} value={edit @choice.length}>
        for slots in 1..=longest_order {
          <option value="{slots}">"{slots * slot_minutes} minutes"</option>
        }
      </select>
    </label>
  </div>
}

// Which recipes the order leaves out, and why it can't be dealt.
view OrderNote(ruling: Ruling, workload: Workload) {
  <div class="order-note" aria-live="polite">
    if ruling.kitchen() is some(kitchen) and words.left_out(kitchen) is some(note) {
      <small>{note}</small>
    }
    if words.refusal(ruling, workload) is some(reason) {
      <small class="danger" role="alert">{reason}</small>
    }
  </div>
}

view LengthChoices(edit chosen: MatchLength) {
  <fieldset>
    <legend>"How many mornings?"</legend>
    <div class="choices">
      for length in MatchLength.all {
        <Choice
          group="mornings"
          label={length.label}
          is_chosen={@chosen == length}
          on.choose={@chosen = length}
        />
      }
    </div>
  </fieldset>
}

// What a deal would end.
view Warning(was_behind: Bool) {
  if was_behind {
    <small role="alert">"There’s a newer game from another tab. Deal again to end it."</small>
  } else if session.stake == :whole_match {
    <small>"This ends the match you’re in."</small>
  } else if session.stake == :single_game {
    <small>"This ends the game you’re in."</small>
  }
}

view Choice(
  group: Literal,
  label: Str,
  is_chosen: Bool,
  takes_focus: Bool = false,
  has_fields: Bool = false,
  children: view() = view() {},
  on.choose,
) {
  <label class="choice" class.has-fields={has_fields}>
    <input
      type="radio"
      name={group}
      aria-label={label}
      checked={is_chosen}
      autofocus={takes_focus}
      on.change={on.choose()}
    />
    <strong>{label}</strong>
    children()
  </label>
}
