// A batch is one recipe on its way through the kitchen. The window of one of its steps is every
// slot at which that step could start, in some way of finishing the batch.
import ./equipment { FreeTime }
import ./recipes { Recipe, Step }
import ./slots { Slot, Slots, slot_count }

pub type Baker = blue | red

pub fn Baker.other(self) -> Baker {
  claim result != self

  if self == :blue { :red } else { :blue }
}

// `starts` has the first slot of each step that's been booked.
pub type Batch {
  pub readonly baker: Baker,
  pub readonly recipe: Recipe,
  pub readonly starts: List<Slot>,
}
  claim @starts.size <= @recipe.steps.size
  // The steps stay in order, and between two of them the dough rises as long as the recipe says.
  claim every i in 1..@starts.size { may_follow(@recipe.steps[i - 1], @starts[i - 1], @starts[i]) }

// Whether the step after this one may begin at `next_start`.
pub spec fn may_follow(step: Step, start: Int, next_start: Int) -> Bool {
  step.min_rise <= next_start - (start + step.length) <= step.max_rise
}

pub spec fn has_room(free_time: FreeTime, step: Step, start: Int) -> Bool {
  0 <= start <= slot_count - step.length
    and every slot in start..start + step.length { free_time.free(step.task.station).has(slot) }
}

pub fn Batch.new(baker: Baker, take recipe: Recipe) -> Batch { Batch { baker, recipe, starts: [] } }

pub fn Batch.is_booked(self) -> Bool { @starts.size == @recipe.steps.size }

pub fn Batch.next_step(self) -> Step? { @recipe.steps.get(@starts.size) }

// Whether the dough has risen enough at this time, and not too much.
pub spec fn Batch.is_ready_at(self, start: Int) -> Bool {
  last = @starts.last() else return true
  may_follow(@recipe.steps[@starts.size - 1], last, start)
}

pub fn Batch.book(edit self, start: Slot) {
  proved require not @is_booked() and @is_ready_at(start)

  @starts.push(start)
}

// Whether this step can start here, if the steps after it are left out of account.
pub spec fn Batch.can_reach(self, free_time: FreeTime, index: Int, start: Int) -> Bool {
  if not (@starts.size <= index < @recipe.steps.size) { return false }
  if not has_room(free_time, @recipe.steps[index], start) { return false }
  if index == 0 { return true }

  previous = @recipe.steps[index - 1]
  if index == @starts.size { return may_follow(previous, @starts[index - 1], start) }
  any earlier in 0..slot_count {
    may_follow(previous, earlier, start) and @can_reach(free_time, index - 1, earlier)
  }
}

// Whether this step can start here, if the steps before it are left out of account.
pub spec fn Batch.can_finish(self, free_time: FreeTime, index: Int, start: Int) -> Bool {
  if not (0 <= index < @recipe.steps.size) { return false }

  step = @recipe.steps[index]
  if not has_room(free_time, step, start) { return false }
  index == @recipe.steps.size - 1 or any later in 0..slot_count {
    may_follow(step, start, later) and @can_finish(free_time, index + 1, later)
  }
}

fn Batch.reachable(self, free_time: FreeTime, index: Int) -> Slots {
  require @starts.size <= index < @recipe.steps.size
  claim every start: Int { result.has(start) == @can_reach(free_time, index, start) }

  step = @recipe.steps[index]
  room = free_time.free(step.task.station).run_starts(step.length)
  if index == 0 { return room }

  previous = @recipe.steps[index - 1]
  earlier = if index == @starts.size {
    Slots.only(@starts[index - 1])
  } else {
    @reachable(free_time, index - 1)
  }

  risen = earlier.after(previous.soonest_next(), previous.latest_next())
  prove every start in 0..slot_count {
    risen.has(start)
      == any other in 0..slot_count { may_follow(previous, other, start) and earlier.has(other) }
  }

  room.within(risen)
}

fn Batch.finishable(self, free_time: FreeTime, index: Int) -> Slots {
  require 0 <= index < @recipe.steps.size
  claim every start: Int { result.has(start) == @can_finish(free_time, index, start) }

  step = @recipe.steps[index]
  room = free_time.free(step.task.station).run_starts(step.length)
  if index == @recipe.steps.size - 1 { return room }

  later = @finishable(free_time, index + 1)
  room.within(later.before(step.soonest_next(), step.latest_next()))
}

// The window of a step that hasn't been booked. plans.stet proves that it's exact.
pub fn Batch.window(self, free_time: FreeTime, index: Int) -> Slots {
  require @starts.size <= index < @recipe.steps.size

  @reachable(free_time, index).within(@finishable(free_time, index))
}

pub fn Batch.is_spoiled(self, free_time: FreeTime) -> Bool {
  not @is_booked() and @window(free_time, @starts.size).is_empty()
}

// Where the next step may be booked. That can be outside its window, since a baker may give up a
// batch for the sake of getting in the other's way.
pub fn Batch.openings(self, free_time: FreeTime) -> Slots {
  if @is_booked() or @is_spoiled(free_time) { return Slots.empty() }
  @reachable(free_time, @starts.size)
}
