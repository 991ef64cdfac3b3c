import test_tabs { BrowserTab, css }
import ../pages { label_of, open_after, open_morning, open_standoff }

with test_tabs

test "a row draws its bookings, and the rise between them" {
  tab = open_morning([:brioche], [:rye], [(0, 0), (1, 10), (0, 6)])
  expect label_of(tab, "#recipe-brioche .station-mixer .booked") == "Mix at 3:00–3:30"
  expect label_of(tab, "#recipe-brioche .station-bench .booked") == "Shape at 4:00–4:10"
  expect tab.attribute(css(".rise"), "style") == "left: 12.5%; width: 12.5%;"
  expect label_of(tab, ".latest") == "Brioche: shaping 4:00–4:10"
}

test "each kind of bar begins and ends where its times are" {
  tab = open_morning([:challah], [:croissant], [(0, 1), (1, 20), (0, 9)])
  place = "left: 37.5%; width: 12.5%;"
  expect tab.attribute(css("#recipe-challah .station-bench .booked"), "style") == place
  expect tab.attribute(css(".equipment .station-bench .block"), "style") == place
  expect tab.attribute(css(".rise"), "style") == "left: 12.5%; width: 25%;"

  // The rye's bake has to fall between 4:30 and 5:30, and the pita's can start from 5:30.
  pita = open_morning([:pita, :soda], [:rye], [(0, 10), (2, 2), (0, 13), (2, 6)])
  expect pita.attribute(css("#recipe-rye .window"), "style") == "left: 37.5%; width: 25%;"
  expect pita.attribute(css(".opening:has(#start-15)"), "style")
      ?.starts_with("left: 62.5%; width: 4.16")
    == true
}

test "a window that a booking would close is left hatched" {
  tab = open_standoff()
  window = tab.attribute(css("#recipe-rye .window"), "style")
  tab.hover("Start at 4:30")
  expect tab.count(css("#recipe-rye .window")) == 0
  expect tab.attribute(css("#recipe-rye .lost"), "style") == window
}

test "the timeline is marked every half hour" {
  expect open_standoff().texts(css(".hours span")).join(" ")
    == "3:00 3:30 4:00 4:30 5:00 5:30 6:00 6:30"
}

test "the longest badge fits beside the longest name" {
  tab = open_morning([:soda], [:bagel], [(0, 0), (1, 2)])
  tab.click("Later")
  expect tab.texts(css("#recipe-soda .standing")) == ["Would be safe"]
  expect not tab.overflows_horizontally(css("#recipe-soda .about"))
}

// Each row that warns of a clash gives its bread, and then its warning.
fn clash_rows(tab: BrowserTab) -> List<Text> {
  tab.texts(css(".recipe:has(.clash p) strong, .clash p"))
}

const two_rows: List<Text> = [
  "Sourdough",
  "Clashes with brioche",
  "Brioche",
  "Clashes with sourdough",
]

test "both rows warn of a clash once it's booked, and both batches stay in play" {
  tab = open_after(["sourdough 4:30", "rye 4:10"])
  tab.click("Brioche")
  tab.hover("Start at 5:00")
  expect clash_rows(tab).is_empty()

  tab.click("Start at 5:00")
  if each(false, true) { tab.reload() }
  expect clash_rows(tab) == two_rows
  expect tab.texts(css(".baker-card.baker-blue dd")) == ["0", "16", "0"]
  expect label_of(tab, "#recipe-sourdough .station-oven .window") == "Bake within 6:20–7:00"
  expect label_of(tab, "#recipe-brioche .station-oven .window") == "Bake within 6:30–7:00"

  tab.click("Undo")
  expect clash_rows(tab).is_empty()
}

test "a clash stands until one of its batches is really spoiled" {
  tab = open_after([
    "sourdough 4:30", "rye 4:10", "brioche 5:00", "rye 4:50", "sourdough 5:30", "rye 5:20",
  ])
  tab.hover("Start at 6:20")
  expect clash_rows(tab) == two_rows

  tab.click("Start at 6:20")
  expect tab.texts(css("#recipe-sourdough .standing, #recipe-brioche .standing"))
    == ["Safe", "Spoiled"]
  expect clash_rows(tab).is_empty()
}

test "a row names every batch that it clashes with" {
  tab = open_after(["sourdough 4:30", "rye 4:10", "brioche 5:00", "rye 4:50", "pita 6:00"])
  expect tab.texts(css(".baker-blue .clash p")) == [
    "Clashes with brioche and pita",
    "Clashes with sourdough and pita",
    "Clashes with sourdough and brioche",
  ]
}

test "the other baker can cause a clash, and a phone shows it clear of the bars and At risk" {
  tab = open_after(["sourdough 4:10", "croissant 3:20", "pita 4:30"])
  tab.resize(390, 800)
  expect clash_rows(tab).is_empty()

  for button in ["Pretzel", "Start at 3:50"] { tab.click(button) }
  expect clash_rows(tab) == two_rows
  expect tab.texts(css("#recipe-brioche .standing")) == ["At risk"]

  warning = tab.bounding_box(css("#recipe-brioche .clash p"))
  for box in tab.bounding_boxes(css("#recipe-brioche :is(.about, .standing, .track)")) {
    expect not warning.overlaps(box)
  }

  expect not tab.overflows_horizontally(css("html, .recipe"))
}

fn icon_in(tab: BrowserTab, selector: Str) -> Text? {
  tab.attribute(css("{selector} svg > :first-child"), "d")
}

test "every step has the icon of its equipment, and no two of those are alike" {
  tab = open_morning([:brioche], [:rye], [])
  var seen = Set<Text>()
  for station in ["mixer", "bench", "oven"] {
    icon = icon_in(tab, ".equipment .station-{station} h2") else panic("it has a path")
    seen.add(icon)
    for bread in ["brioche", "rye"] {
      expect icon_in(tab, "#recipe-{bread} .method .station-{station}") == icon
    }
  }

  expect seen.size == 3
}

test "a spoiled batch says which booking shut it out" {
  tab = pages.open_finished(rival: :baker)
  expect tab.texts(css(".epitaph")) == ["Given up", "Shut out by your pita (oven, 4:30–4:40)"]
}
