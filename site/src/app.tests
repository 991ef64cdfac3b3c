import test_tabs { css, open_tab }
import ./pages

with test_tabs

test "each recipe shows its loaves and its minutes" {
  tab = open_tab("/")
  expect tab.texts(css(".baker-blue .title strong")) == ["Sourdough", "Brioche", "Pita"]
  expect tab.texts(css(".baker-blue .yield")) == ["8 loaves", "6 loaves", "2 loaves"]
  expect tab.texts(css("#recipe-sourdough .method > *"))
    == ["Mix 20", "Rise 40–70", "Shape 20", "Rise 30–60", "Bake 40"]
}

test "a booking is drawn on its equipment, and narrows its recipe's windows" {
  tab = open_tab("/")
  oven_window = css("#recipe-brioche .station-oven .window")
  expect tab.attribute(oven_window, "aria-label") == "Bake within 4:30–7:00"
  tab.click("Brioche")
  tab.click("Start at 3:30")
  block = css(".equipment .station-mixer .block.baker-blue")
  expect tab.attribute(block, "aria-label") == "Brioche: mixing 3:30–4:00"
  expect tab.attribute(block, "style") == "left: 12.5%; width: 12.5%;"
  expect tab.attribute(oven_window, "aria-label") == "Bake within 5:00–6:20"
}

test "the longest recipes fit a small phone" {
  tab = pages.open_round([:croissant, :soda], [:ciabatta, :sourdough], [])
  tab.resize(360, 740)
  expect not tab.overflows_horizontally(css("html"))
  expect not tab.overflows_horizontally(css("#recipe-croissant"))
}
