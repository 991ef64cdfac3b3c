// Where everything in the scene is at a given time, which is in slots.
import math { pi }
import ../rules/batch { Baker }
import ../rules/equipment { Station }
import ../rules/outlook { Booking }
import ../rules/slots { Stretch }

pub data Point { x: F64, y: F64 }

pub const rack_width = 170.0

// How long it takes to cross the room. That comes out of the booking, so it's under half a slot.
const trip_time = 0.35

// Where dough sits while it's being worked on.
pub table work_spot(station: Station) -> Point {
  :mixer => Point { x: 278.0, y: 207.0 }
  :bench => Point { x: 475.0, y: 208.0 }
  :oven  => Point { x: 700.0, y: 200.0 }
}

pub fn rack_middle(baker: Baker) -> F64 {
  if baker == :blue { 97.0 } else { 903.0 }
}

pub fn shelf_spot(baker: Baker, shelf: Int, shelf_count: Int) -> Point {
  Point { x: rack_middle(baker), y: 44.0 + 200.0 * F64(shelf + 1) / F64(shelf_count) }
}

// Blue always stands to the left of the work, and red to the right.
fn standing_x(baker: Baker, station: Station) -> F64 {
  reach = if station == :oven { 84.0 } else { 60.0 }
  work_spot(station).x + if baker == :blue { -reach } else { reach }
}

// How much of a trip is done after this long, with a gentle start and stop.
fn trip_done(elapsed: F64) -> F64 {
  part = (elapsed / trip_time).clamp(0.0, 1.0)
  part * part * (3.0 - 2.0 * part)
}

fn between(from: F64, to: F64, part: F64) -> F64 { from + (to - from) * part }

// Dough is tossed from its shelf when a booking starts, and lands there again as it ends.
pub fn dough_spot(shelf: Point, station: Station, booked: Stretch, time: F64) -> Point {
  part = trip_done(min(time - F64(booked.start), F64(booked.end) - time))
  spot = work_spot(station)
  Point {
    x: between(shelf.x, spot.x, part),
    y: between(shelf.y, spot.y, part) - 60.0 * (part * pi).sin(),
  }
}

// A baker begins at the bench, and goes to each of their bookings as it starts.
pub fn baker_x(baker: Baker, bookings: [Booking], time: F64) -> F64 {
  var x = standing_x(baker, :bench)
  for booking in bookings.filter(it => it.baker == baker).sorted_by(it => it.time.start) {
    x = between(
      x,
      standing_x(baker, booking.task.station),
      trip_done(time - F64(booking.time.start)),
    )
  }

  x
}
