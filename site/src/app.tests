import test_tabs { css, open_tab, wait }
import ./pages

with test_tabs

// README.md walks a newcomer through this.
test "a first visit goes from Pip's greeting to a preview and a first booking" {
  tab = open_tab("/")
  expect tab.texts(css(".title strong"))
    == ["Sourdough", "Brioche", "Pita", "Croissant", "Rye", "Pretzel"]
  expect pages.prompt(tab)[0] == "Your turn. The sourdough needs the mixer for 20 minutes."
  expect tab.texts(css(".remark")) == ["“Morning! I’m sure there’s room for both of us.”"]

  tab.hover("Start at 3:00")
  expect pages.prompt(tab)
    == ["Mix the sourdough 3:00–3:20?", "That squeezes Pip’s croissant, rye and pretzel."]

  tab.click("Start at 3:00")
  expect pages.prompt(tab) == ["Pip is thinking…", "You booked the mixer 3:00–3:20 for sourdough."]
}

test "each recipe shows its loaves and its minutes" {
  tab = open_tab("/")
  expect tab.texts(css(".baker-blue .title strong")) == ["Sourdough", "Brioche", "Pita"]
  expect tab.texts(css(".baker-blue .yield")) == ["8 loaves", "6 loaves", "2 loaves"]
  expect tab.texts(css("#recipe-sourdough .method > *"))
    == ["Mix 20", "Rise 40–70", "Shape 20", "Rise 30–60", "Bake 40"]
}

test "a booking is drawn on its equipment, and narrows its recipe's windows" {
  tab = open_tab("/")
  oven_window = css("#recipe-brioche .station-oven .window")
  expect tab.attribute(oven_window, "aria-label") == "Bake within 4:30–7:00"
  tab.click("Brioche")
  tab.click("Start at 3:30")
  block = css(".equipment .station-mixer .block.baker-blue")
  expect tab.attribute(block, "aria-label") == "Brioche: mixing 3:30–4:00"
  expect tab.attribute(block, "style") == "left: 12.5%; width: 12.5%;"
  expect tab.attribute(oven_window, "aria-label") == "Bake within 5:00–6:20"
}

test "the longest recipes fit a small phone" {
  tab = pages.open_morning([:croissant, :soda, :pita], [:ciabatta, :sourdough], [])
  tab.resize(360, 740)
  expect not tab.overflows_horizontally(css("html"))
  expect not tab.overflows_horizontally(css("#recipe-croissant"))
}

test "a whole market day ends with the racks holding the loaves of the safe batches" {
  set_time_limit(120s)
  tab = open_tab("/")
  for button in ["New morning", "Gaspard", "Market day", "Deal the recipes"] { tab.click(button) }
  while not tab.is_visible("Run the morning") {
    if not tab.is_disabled("Hint") {
      tab.click("Hint")
      tab.click("Book it")
    }

    wait(2s)
  }

  expect tab.count(css(".is-safe, .is-spoiled")) == 10
  tab.click("Run the morning")
  wait(3s)
  tab.click("Skip")
  for side in ["blue", "red"] {
    yields = tab.texts(css(".baker-{side} .is-safe .yield"))
    total = yields.sum(text => text.cut(' ').0.to_int() else panic("no number in {text}"))
    expect tab.texts(css(".baker-{side} .count")) == ["{total}"]
    expect tab.count(css(".scene .baker-{side} .loaf")) == total
  }
}

test "clicking at random never breaks the page" {
  set_time_limit(120s)
  open_tab("/").run_random_steps(150)
}
