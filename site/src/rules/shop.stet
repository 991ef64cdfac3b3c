// The kitchens that a morning can be played in, by the jobs that the shop has booked for itself.
import ./kitchen { Kitchen, Station }
import ./slots { Slot, Span, Stretch }

pub table Setup | label: Str {
  empty         | "Empty"
  cafe_order    | "Café order"
  cold_oven     | "Cold oven"
  wedding_cake  | "Wedding cake"
}

pub fn Setup.next(self) -> Setup { Setup.all[(Int(self) + 1) % Setup.all.size] }

// A job belongs to neither baker.
pub data Job { name: Text, station: Station, start: Slot, length: Span }

pub fn Job.time(self) -> Stretch { Stretch { start: @start, end: @start + @length } }

fn job(name: Str, station: Station, start: Slot, length: Span) -> Job {
  Job { name, station, start, length }
}

pub fn Setup.jobs(self) -> List<Job> {
  match self {
    :empty => []
    :cafe_order => [job(@label, :mixer, 3, 2), job(@label, :bench, 9, 2), job(@label, :oven, 15, 2)]
    :cold_oven => [job("Warming up", :oven, 0, 12)]
    :wedding_cake => [
      job(@label, :mixer, 0, 2),
      job(@label, :oven, 9, 3),
      job(@label, :bench, 16, 4),
    ]
  }
}

// One of the shop's jobs has this equipment during this slot.
pub spec fn Setup.takes(self, station: Station, slot: Int) -> Bool {
  any job in @jobs() {
    job.station == station and job.start <= slot < job.start + job.length
  }
}

// The kitchen before either baker has booked anything.
pub fn Setup.kitchen(self) -> Kitchen {
  claim every station: Station {
    every slot: Slot { result.free(station).has(slot) == not @takes(station, slot) }
  }

  var kitchen = Kitchen()
  for job in @jobs() { kitchen.reserve(job.station, job.start, job.length) }

  kitchen
}
