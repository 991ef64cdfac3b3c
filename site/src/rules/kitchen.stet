// The kitchens that a morning can be played in, by the jobs that the shop has booked for itself.
import ./batch { Batch }
import ./equipment { FreeTime, Station }
import ./recipes { Bread }
import ./slots { Slot, Span, Stretch, slot_count }

pub const longest_order = 12

pub type OrderLength = Int where 1 <= it <= longest_order

// A job that the person puts where they like. It's finished by the time that the shop opens.
pub data Order { station: Station, start: Slot, length: OrderLength }
  where start + length <= slot_count

// It's none if the order would run past 7:00.
pub fn Order.checked(station: Station, start: Slot, length: OrderLength) -> Order? {
  claim (result is none) == (start + length > 24)
  claim if result is some(order) {
    order.station == station and order.start == start and order.length == length
  }

  if start + length > slot_count { return none }
  Order { station, start, length }
}

pub type Kitchen = empty | cafe_order | cold_oven | wedding_cake | special_order(Order)

pub const standard_kitchens: List<Kitchen> = [:empty, :cafe_order, :cold_oven, :wedding_cake]

pub const special_order_label = "Special order"

pub table Kitchen.label(self) -> Str {
  :empty            => "Empty"
  :cafe_order       => "Café order"
  :cold_oven        => "Cold oven"
  :wedding_cake     => "Wedding cake"
  :special_order(_) => special_order_label
}

// The kitchen for a match's next pair of mornings.
pub table Kitchen.next(self) -> Kitchen {
  :empty                => :cafe_order
  :cafe_order           => :cold_oven
  :cold_oven            => :wedding_cake
  :wedding_cake         => :empty
  :special_order(order) => :special_order(order)
}

// A job belongs to neither baker.
pub data Job { name: Text, station: Station, start: Slot, length: Span }

pub fn Job.time(self) -> Stretch { Stretch { start: @start, end: @start + @length } }

fn job(name: Str, station: Station, start: Slot, length: Span) -> Job {
  Job { name, station, start, length }
}

pub fn Kitchen.jobs(self) -> List<Job> {
  // A special order is its kitchen's only job, on the equipment and at the times that were chosen.
  claim if self is :special_order(order) {
    result.size == 1
      and (result[0].station, result[0].start, result[0].length)
        == (order.station, order.start, order.length)
  }

  match self {
    :empty => []
    :cafe_order => [
      job(@label(), :mixer, 3, 2), job(@label(), :bench, 9, 2), job(@label(), :oven, 15, 2),
    ]
    :cold_oven => [job("Warming up", :oven, 0, 12)]
    :wedding_cake => [
      job(@label(), :mixer, 0, 2),
      job(@label(), :oven, 9, 3),
      job(@label(), :bench, 16, 4),
    ]
    :special_order(order) => [job(@label(), order.station, order.start, order.length)]
  }
}

// One of the shop's jobs has this equipment during this slot.
pub spec fn Kitchen.takes(self, station: Station, slot: Int) -> Bool {
  any job in @jobs() {
    job.station == station and job.start <= slot < job.start + job.length
  }
}

// The equipment's free time before either baker has booked anything.
pub fn Kitchen.free_time(self) -> FreeTime {
  claim every station: Station {
    every slot: Slot { result.free(station).has(slot) == not @takes(station, slot) }
  }

  var free_time = FreeTime()
  for job in @jobs() { free_time.reserve(job.station, job.start, job.length) }

  free_time
}

// A long special order can leave a recipe no room, even before anything is booked.
pub fn Kitchen.has_room_for(self, bread: Bread) -> Bool {
  not Batch(:blue, bread.recipe()).is_spoiled(@free_time())
}

// The recipes that may be dealt in this kitchen.
pub fn Kitchen.breads(self) -> List<Bread> {
  claim every bread: Bread { result.has(bread) == @has_room_for(bread) }

  Bread.all.filter(bread => @has_room_for(bread))
}
