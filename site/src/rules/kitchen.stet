// The shared equipment, and when each piece of it is free.
import ./slots { Slot, Slots, Span }

pub table Station | label: Str {
  mixer           | "Mixer"
  bench           | "Bench"
  oven            | "Oven"
}

pub type Kitchen { mixer: Slots, bench: Slots, oven: Slots }

pub fn Kitchen.new() -> Kitchen {
  all = Slots.whole_morning()
  Kitchen { mixer: all, bench: all, oven: all }
}

pub fn Kitchen.free(self, station: Station) -> Slots {
  match station {
    :mixer => @mixer
    :bench => @bench
    :oven => @oven
  }
}

pub fn Kitchen.reserve(edit self, station: Station, start: Slot, length: Span) {
  claim every other: Station {
    every slot: Int {
      @free(other).has(slot)
        == ((old self).free(other).has(slot)
          and not (other == station and start <= slot < start + length))
    }
  }

  left = @free(station).without(start, length)
  match station {
    :mixer => @mixer = left
    :bench => @bench = left
    :oven => @oven = left
  }
}
