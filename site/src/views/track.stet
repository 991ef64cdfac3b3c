// The pieces that every row of the timeline is made of.
import ../rules/slots { Stretch, clock_time, slot_count }

fn percent_of_morning(slots: F64) -> F64 { slots * 100.0 / F64(slot_count) }

// A box that covers this stretch of its row.
pub view Bar(time: Stretch, children: view() = view() {}, ...div) {
  <div
    class="bar"
    style.left="{percent_of_morning(F64(time.start))}%"
    style.width="{percent_of_morning(F64(time.end - time.start))}%"
    ...
  >
    children()
  </div>
}

pub view Hours() {
  <div class="timeline-row" aria-hidden="true">
    <div></div>
    <div class="hours">
      for slot in 0..slot_count {
        if slot % 3 == 0 {
          <span class.whole-hour={slot % 6 == 0}>{clock_time(slot)}</span>
        }
      }
    </div>
  </div>
}

// A line down the whole timeline at this time, with a veil over what's still to come.
pub view Playhead(time: F64) {
  <div class="playhead"><div style.left="{percent_of_morning(time)}%"></div></div>
}
