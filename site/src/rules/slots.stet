// The morning is cut into whole slots of ten minutes, from three o'clock until the shop opens.

pub const slot_count = 24
pub const slot_minutes = 10
pub const first_hour = 3

pub type Slot = Int where 0 <= it < slot_count

// A length of time, in slots.
pub type Span = Int where 0 <= it <= slot_count

// What the clock says when this slot begins.
pub fn clock_time(slot: Int) -> Text {
  minutes = slot * slot_minutes
  "{first_hour + minutes / 60}:{(minutes % 60).zero_pad(2)}"
}

// The slots from `start` up to `end`, which isn't one of them.
pub data Stretch { start: Int, end: Int }

pub fn Stretch.clock_times(self) -> Text { "{clock_time(@start)}–{clock_time(@end)}" }

pub spec fn Stretch.covers(self, slot: Int) -> Bool { @start <= slot < @end }

// The stretches are in order, none is empty, and no two of them touch.
pub spec fn are_separate(stretches: [Stretch]) -> Bool {
  (every stretch in stretches { stretch.start < stretch.end })
    and every i in 1..stretches.size { stretches[i - 1].end < stretches[i].start }
}

// A set of slots. It's kept as bits, since the rival goes through a great many as it looks ahead.
pub type Slots { bits: u32 }

pub fn Slots.has(self, slot: Int) -> Bool { 0 <= slot < slot_count and (@bits >> slot) & 1 == 1 }

pub fn Slots.empty() -> Slots {
  claim every slot: Int { not result.has(slot) }

  Slots { bits: 0 }
}

pub fn Slots.whole_morning() -> Slots {
  claim every slot in 0..slot_count { result.has(slot) }

  Slots { bits: (1 << slot_count) - 1 }
}

pub fn Slots.only(slot: Slot) -> Slots {
  claim every other: Int { result.has(other) == (other == slot) }

  Slots { bits: 1 << slot }
}

pub fn Slots.is_empty(self) -> Bool {
  claim result == every slot in 0..slot_count { not @has(slot) }

  @bits & Slots.whole_morning().bits == 0
}

pub fn Slots.count(self) -> Int { (@bits & Slots.whole_morning().bits).count_ones() }

pub fn Slots.list(self) -> List<Slot> {
  claim every slot: Slot { result.has(slot) == @has(slot) }
  claim every later in 0..result.size {
    every earlier in 0..later { result[earlier] < result[later] }
  }

  var slots = List<Slot>()
  for slot in 0..slot_count {
    if @has(slot) { slots.push(slot) }
  }

  slots
}

// The set's unbroken stretches, in order.
pub fn Slots.stretches(self) -> List<Stretch> {
  claim every slot: Int {
    @has(slot) == any stretch in result { stretch.covers(slot) }
  }

  claim are_separate(result)

  var stretches = List<Stretch>()
  for slot in 0..slot_count {
    invariant every other: Int {
      (other < slot and @has(other)) == any stretch in stretches { stretch.covers(other) }
    }

    invariant are_separate(stretches)
    invariant every stretch in stretches { stretch.end <= slot }
    invariant @has(slot - 1) == (stretches.last()?.end == slot)

    if not @has(slot) { continue }
    if @has(slot - 1) {
      stretches[stretches.size - 1].end += 1
    } else {
      stretches.push(Stretch { start: slot, end: slot + 1 })
    }
  }

  stretches
}

pub fn Slots.within(self, other: Slots) -> Slots {
  claim every slot: Int { result.has(slot) == (@has(slot) and other.has(slot)) }

  Slots { bits: @bits & other.bits }
}

pub fn Slots.plus(self, other: Slots) -> Slots {
  claim every slot: Int { result.has(slot) == (@has(slot) or other.has(slot)) }

  Slots { bits: @bits | other.bits }
}

// The set without the `length` slots that begin at `start`.
pub fn Slots.without(self, start: Slot, length: Span) -> Slots {
  claim every slot: Int {
    result.has(slot) == (@has(slot) and not (start <= slot < start + length))
  }

  run: u32 = (1 << length) - 1
  Slots { bits: @bits & ~(run <<% start) }
}

fn Slots.earlier(self, distance: Span) -> Slots {
  claim every slot in 0..slot_count { result.has(slot) == @has(slot + distance) }

  Slots { bits: (@bits & Slots.whole_morning().bits) >> distance }
}

fn Slots.later(self, distance: Span) -> Slots {
  claim every slot in 0..slot_count { result.has(slot) == @has(slot - distance) }

  Slots { bits: @bits <<% distance }
}

// The slots that begin an unbroken run of `length` slots of this set.
pub fn Slots.run_starts(self, length: Span) -> Slots {
  claim every start in 0..slot_count {
    result.has(start) == every slot in start..start + length { @has(slot) }
  }

  var starts = Slots.whole_morning()
  for distance in 0..length { starts = starts.within(@earlier(distance)) }

  starts
}

// The slots that come from `least` to `most` slots before one of this set.
pub fn Slots.before(self, least: Span, most: Span) -> Slots {
  claim every slot in 0..slot_count {
    result.has(slot) == any other in slot + least..=slot + most { @has(other) }
  }

  var found = Slots.empty()
  for distance in least..=most { found = found.plus(@earlier(distance)) }

  found
}

// The slots that come from `least` to `most` slots after one of this set.
pub fn Slots.after(self, least: Span, most: Span) -> Slots {
  claim every slot in 0..slot_count {
    result.has(slot) == any other in slot - most..=slot - least { @has(other) }
  }

  var found = Slots.empty()
  for distance in least..=most { found = found.plus(@later(distance)) }

  found
}
