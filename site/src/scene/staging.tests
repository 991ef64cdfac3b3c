import ../rules/helpers { played }

test "dough is at its station in the middle of a booking, and on its shelf at each end" {
  shelf = shelf_spot(:red, 0, 3)
  booked = Stretch { start: 4, end: 5 }
  expect [4.0, 4.5, 5.0].map(time => dough_spot(shelf, :oven, booked, time).x)
    == [903.0, 700.0, 903.0]
}

test "a baker follows their own bookings" {
  bookings = outlook.bookings(played([:pita], [:rye], [(0, 1), (1, 0), (0, 6), (1, 4), (0, 9)]))
  expect [0.5, 4.5, 6.5, 24.0].map(time => baker_x(:blue, bookings, time))
    == [415.0, 218.0, 415.0, 616.0]
}
