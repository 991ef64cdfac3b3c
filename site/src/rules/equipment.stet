// The shared equipment, and when each piece of it is free.
import ./slots { Slot, Slots, Span }

// A piece of equipment.
pub table Station | label: Str {
  mixer           | "Mixer"
  bench           | "Bench"
  oven            | "Oven"
}

// The slots that neither the shop nor a baker has booked.
pub type FreeTime { mixer: Slots, bench: Slots, oven: Slots }

pub fn FreeTime.new() -> FreeTime {
  all = Slots.whole_morning()
  FreeTime { mixer: all, bench: all, oven: all }
}

pub fn FreeTime.free(self, station: Station) -> Slots {
  match station {
    :mixer => @mixer
    :bench => @bench
    :oven => @oven
  }
}

pub fn FreeTime.reserve(edit self, station: Station, start: Slot, length: Span) {
  claim every other: Station {
    every slot: Int {
      @free(other).has(slot)
        == ((old self).free(other).has(slot)
          and not (other == station and start <= slot < start + length))
    }
  }

  left = @free(station).without(start, length)
  match station {
    :mixer => @mixer = left
    :bench => @bench = left
    :oven => @oven = left
  }
}
