expect clock_time(0) == "3:00"
expect clock_time(7) == "4:10"
expect clock_time(slot_count) == "7:00"

// Slots 0, 1, 2, 10, 22 and 23.
fn scattered() -> Slots { Slots.whole_morning().without(3, 7).without(11, 11) }

expect scattered().list() == [0, 1, 2, 10, 22, 23]
expect scattered().count() == 6

test "a run has to end before the morning does" {
  expect scattered().run_starts(2).list() == [0, 1, 22]
  expect scattered().run_starts(3).list() == [0]
  expect scattered().run_starts(4).is_empty()
}

test "slots that would fall outside the morning are dropped" {
  expect scattered().before(2, 3).list() == [0, 7, 8, 19, 20, 21]
  expect scattered().after(2, 3).list() == [2, 3, 4, 5, 12, 13]
  expect scattered().after(2, 3).count() == 6
}
