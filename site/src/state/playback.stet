// The clock by which the morning is played out, once nothing is left to book.
import ../rules/slots { slot_count }
import ./session

const ms_per_slot = 1000.0
const opening_time = F64(slot_count)

pub var has_begun = false
pub var is_playing = false

// This counts slots, and has a fraction so that things can move smoothly.
pub var time = 0.0

pub live slot: Int = @time.floor().to_int_clamped(0, slot_count)
pub live is_over = @slot == slot_count

// Running, pausing and replaying a morning never saves, so the game and the record stay as they
// are.
pub fn play() {
  claim never uses Storage.set

  @has_begun = true
  @is_playing = true
}

pub fn pause() {
  claim never uses Storage.set

  @is_playing = false
}

pub fn go_to(wanted: Int) {
  claim never uses Storage.set

  pause()
  @time = F64(wanted)
}

task run_clock {
  run while @is_playing

  var last_frame = await Window.next_frame()
  while @time < opening_time {
    now = await Window.next_frame()

    // A hidden tab gets no frames, and shouldn't miss the morning.
    @time = min(@time + min(now - last_frame, 250.0) / ms_per_slot, opening_time)
    last_frame = now
  }

  pause()
}

task rewind {
  restart on session.current_match

  go_to(0)
  @has_begun = false
}
