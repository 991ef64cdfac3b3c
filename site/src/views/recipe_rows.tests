import test_tabs { css }
import ../pages { label_of, open_round, open_standoff }

with test_tabs

test "a row draws its bookings, and the rise between them" {
  tab = open_round([:brioche], [:rye], [(0, 0), (1, 10), (0, 6)])
  expect label_of(tab, "#recipe-brioche .station-mixer .booked") == "Mix at 3:00–3:30"
  expect label_of(tab, "#recipe-brioche .station-bench .booked") == "Shape at 4:00–4:10"
  expect tab.attribute(css(".rise"), "style") == "left: 12.5%; width: 12.5%;"
  expect label_of(tab, ".latest") == "Brioche: shaping 4:00–4:10"
}

test "each kind of bar begins and ends where its times are" {
  tab = open_round([:challah], [:croissant], [(0, 1), (1, 20), (0, 9)])
  place = "left: 37.5%; width: 12.5%;"
  expect tab.attribute(css("#recipe-challah .station-bench .booked"), "style") == place
  expect tab.attribute(css(".equipment .station-bench .block"), "style") == place
  expect tab.attribute(css(".rise"), "style") == "left: 12.5%; width: 25%;"

  // The rye's bake has to fall between 4:30 and 5:30, and the pita's can start from 5:30.
  pita = open_round([:pita, :soda], [:rye], [(0, 10), (2, 2), (0, 13), (2, 6)])
  expect pita.attribute(css("#recipe-rye .window"), "style") == "left: 37.5%; width: 25%;"
  expect pita.attribute(css(".opening:has(#start-15)"), "style")
      ?.starts_with("left: 62.5%; width: 4.16")
    == true
}

test "a window that a booking would close is left hatched" {
  tab = open_standoff()
  window = tab.attribute(css("#recipe-rye .window"), "style")
  tab.hover("Start at 4:30")
  expect tab.count(css("#recipe-rye .window")) == 0
  expect tab.attribute(css("#recipe-rye .lost"), "style") == window
}

test "the timeline is marked every half hour" {
  expect open_standoff().texts(css(".hours span")).join(" ")
    == "3:00 3:30 4:00 4:30 5:00 5:30 6:00 6:30"
}

test "the longest badge fits beside the longest name" {
  tab = open_round([:soda], [:bagel], [(0, 0), (1, 2)])
  tab.click("Later")
  expect tab.texts(css("#recipe-soda .standing")) == ["Would be safe"]
  expect not tab.overflows_horizontally(css("#recipe-soda .about"))
}
