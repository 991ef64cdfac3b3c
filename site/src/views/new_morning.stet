// The dialog that deals a new morning.
import widgets/dialog
import ../rules/deal { Workload, can_deal }
import ../rules/equipment { Station }
import ../rules/kitchen { Kitchen, Order, OrderLength, longest_order, standard_kitchens }
import ../rules/matches { MatchLength }
import ../rules/rival { Rival }
import ../rules/slots { Slot, clock_time, slot_count, slot_minutes }
import ../scene/figure { Figure }
import ../state/session
import ../words

table reputation(rival: Rival) -> Str {
  :apprentice => "The apprentice. Eager, and a little careless."
  :baker      => "The head baker. Sees your answer coming."
  :master     => "The master. Plans six bookings ahead."
}

const default_order = Order { station: :oven, start: 12, length: 3 }

live opening_order = if session.morning.kitchen is :special_order(order) {
  order
} else {
  default_order
}

pub view NewMorning(on.close) {
  var rival = session.morning.rival
  var workload = session.morning.deal.workload()

  // It's none while Special order is chosen.
  var standard: Kitchen? = Kitchen.empty
  var order_station = @opening_order.station
  var order_start: Slot = @opening_order.start
  var order_length: OrderLength = @opening_order.length
  var length = MatchLength.single
  var was_behind = false

  // It's none if the special order would run past 7:00.
  live kitchen: Kitchen? = if @standard is none {
    Order.checked(@order_station, @order_start, @order_length).map(it => Kitchen.special_order(it))
  } else {
    @standard
  }

  fn start() {
    // The focus brings the reason into sight, since it's just under that field.
    chosen = @kitchen else return Window.focus("order-length")
    if not can_deal(@workload, chosen) { return Window.focus("order-length") }

    if session.start(@rival, @workload, chosen, @length) { on.close() } else { @was_behind = true }
  }

  <dialog.Dialog class="wide-dialog" aria-label="A new morning" on.close={on.close()}>
    // Enter on any choice would send the form, so dealing is left to a button that doesn't send it.
    <form>
      <h2>"A new morning"</h2>
      <fieldset>
        <legend>"Who shares the kitchen?"</legend>
        <div class="choices">
          for rival in Rival.all { <RivalChoice rival={rival} chosen={edit @rival}/> }
          <RivalChoice rival={none} chosen={edit @rival}/>
        </div>
      </fieldset>
      <fieldset>
        <legend>"How long are the lists?"</legend>
        <div class="choices">
          for workload in Workload.all {
            <Choice
              group="workload"
              label={workload.label}
              is_chosen={@workload == workload}
              on.choose={@workload = workload}
            >
              <small>"{workload.recipes_each} recipes each"</small>
            </Choice>
          }
        </div>
      </fieldset>
      <fieldset>
        <legend>"What has the shop booked?"</legend>
        <div class="choices">
          for kitchen in standard_kitchens key kitchen.label() {
            <Choice
              group="kitchen"
              label={kitchen.label()}
              is_chosen={@standard == kitchen}
              on.choose={@standard = kitchen}
            >
              if kitchen.jobs().is_empty() { <small>"No jobs"</small> }
              for i, job in kitchen.jobs() key i {
                <small>"{job.station.label} {job.time().clock_times()}"</small>
              }
            </Choice>
          }
          <Choice
            group="kitchen"
            label="Special order"
            is_chosen={@standard is none}
            on.choose={@standard = none}
          >
            <small>"One job, where you like"</small>
          </Choice>
        </div>
        if @standard is none {
          <OrderFields
            station={edit @order_station}
            start={edit @order_start}
            length={edit @order_length}
          />
          <OrderNote kitchen={@kitchen} workload={@workload}/>
        }
      </fieldset>
      <fieldset>
        <legend>"How many mornings?"</legend>
        <div class="choices">
          for length in MatchLength.all {
            <Choice
              group="mornings"
              label={length.label}
              is_chosen={@length == length}
              on.choose={@length = length}
            />
          }
        </div>
      </fieldset>
      if @was_behind {
        <small role="alert">"There’s a newer game from another tab. Deal again to end it."</small>
      } else if session.stake == :whole_match {
        <small>"This ends the match you’re in."</small>
      } else if session.stake == :single_game {
        <small>"This ends the game you’re in."</small>
      }
      <footer>
        <button type="button" on.click={on.close()}>"Cancel"</button>
        <button type="button" class="primary" on.click={start()}>"Deal the recipes"</button>
      </footer>
    </form>
  </dialog.Dialog>
}

view OrderFields(edit station: Station, edit start: Slot, edit length: OrderLength) {
  <div class="order">
    <label>
      "Equipment"
      <select value={edit @station}>
        for station in Station.all { <option value={station.name}>{station.label}</option> }
      </select>
    </label>
    <label>
      "From"
      <select value={edit @start}>
        for slot in 0..slot_count { <option value="{slot}">{clock_time(slot)}</option> }
      </select>
    </label>
    <label>
      "For"
      <select id="order-length" value={edit @length}>
        for slots in 1..=longest_order {
          <option value="{slots}">"{slots * slot_minutes} minutes"</option>
        }
      </select>
    </label>
  </div>
}

// Why the order can't be dealt, or else which recipes it leaves out.
view OrderNote(kitchen: Kitchen?, workload: Workload) {
  <div class="order-note" aria-live="polite">
    if kitchen is some(chosen) {
      if words.left_out(chosen) is some(note) { <small>{note}</small> }
      if not can_deal(workload, chosen) {
        <small class="danger" role="alert">{words.no_deal(workload)}</small>
      }
    } else {
      <small class="danger" role="alert">"The order has to be finished by 7:00."</small>
    }
  </div>
}

view Choice(
  group: Literal,
  label: Str,
  is_chosen: Bool,
  takes_focus: Bool = false,
  children: view() = view() {},
  on.choose,
) {
  <label class="choice">
    <input
      type="radio"
      name={group}
      aria-label={label}
      checked={is_chosen}
      autofocus={takes_focus}
      on.change={on.choose()}
    />
    <strong>{label}</strong>
    children()
  </label>
}

view RivalChoice(rival: Rival?, edit chosen: Rival?) {
  <Choice
    group="rival"
    label={rival?.label else "A friend"}
    is_chosen={@chosen == rival}
    takes_focus={@chosen == rival}
    on.choose={@chosen = rival}
  >
    <svg viewBox="-42 106 84 84" aria-hidden="true">
      <Figure baker={:red} rival={rival} x={0.0} mood={:calm}/>
    </svg>
    <small>{rival.map(it => reputation(it)) else "Take turns on this screen."}</small>
    if rival is some(known) {
      <small class="record">
        <span class="sr-only">"Your matches: "</span>{words.record_against(session.record, known)}
      </small>
    }
  </Choice>
}
