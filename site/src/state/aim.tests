import test_tabs { css, open_blank_tab, open_tab }
import ../pages { label_of, open_standoff, prompt }

with test_tabs

test "picking a recipe says what it needs, and offers only starts that are allowed" {
  tab = open_tab("/")
  tab.click("Brioche")
  expect prompt(tab)[0] == "Your turn. The brioche needs the mixer for 30 minutes."

  // At its quickest a brioche takes two hours, so it has to start by 5:00.
  expect tab.count(css(".station-mixer .opening")) == 22
  expect tab.count(css(".opening button:not(.doomed)")) == 13
}

test "pointing at a start shows what it would do, and books nothing" {
  tab = open_standoff(rival: :baker)
  tab.hover("Start at 4:20")
  expect prompt(tab) == ["Bake the pita 4:20–4:30?", "That squeezes Odile’s rye and soda bread."]
  expect label_of(tab, "#recipe-rye .window") == "Bake within 4:30–5:10"

  tab.hover("Start at 4:30")
  expect prompt(tab)[1] == "That spoils Odile’s rye (6 loaves)."
  expect tab.texts(css("#recipe-rye .standing")) == ["Would spoil"]

  tab.hover("Undo")
  expect tab.texts(css("#recipe-rye .standing")) == ["At risk"]
  expect label_of(tab, "#recipe-rye .window") == "Bake within 4:10–5:10"
  expect tab.count(css(".block")) == 4
}

test "a start that would spoil its own batch says so" {
  tab = open_tab("/")
  tab.hover("Start at 6:00, spoiling the batch")
  expect prompt(tab)[1] == "That spoils your sourdough (8 loaves)."
}

test "a booking that spoils a batch is reported" {
  tab = open_standoff()
  tab.click("Start at 4:40")
  expect prompt(tab) == [
    "Red’s turn. The soda bread needs the mixer for 20 minutes.",
    "Blue booked the oven 4:40–4:50 for pita, which spoiled Red’s rye (6 loaves).",
  ]
  expect tab.is_disabled("Rye")
}

test "a booking that leaves a batch open to ruin comes with a warning" {
  tab = pages.open_morning([:rye, :pita], [:soda, :bagel], [(0, 0), (2, 3)])
  tab.hover("Start at 3:40")
  expect prompt(tab)[1] == "That isn’t in Red’s way. It leaves Blue’s rye at risk."
}

test "Earlier and Later stop at the ends of the window" {
  tab = open_standoff()
  for _ in 0..6 { tab.click("Later") }
  expect label_of(tab, ".trial") == "Pita: baking 4:50–5:00"
  for _ in 0..6 { tab.click("Earlier") }
  tab.click("Book it")
  expect label_of(tab, ".station-oven .block") == "Pita: baking 4:20–4:30"
}

test "a start that was being tried is forgotten at another recipe, or at Undo" {
  tab = pages.open_morning([:pita, :rye], [:soda, :bagel], [(0, 0), (2, 3)])
  tab.click("Later")
  expect not tab.is_disabled("Book it")
  tab.click(each("Rye", "Undo"))
  expect tab.is_disabled("Book it") and tab.count(css(".trial")) == 0
}

test "a tap only tries a start, until Book it is tapped" {
  tab = open_blank_tab()
  tab.add_touch_screen()
  tab.visit("/")
  tab.tap("Start at 3:20")
  tab.tap("Start at 3:30")
  expect tab.is_disabled("Undo")
  tab.tap("Book it")
  expect label_of(tab, ".block:not(.trial)") == "Sourdough: mixing 3:30–3:50"
}

test "a hint doesn't declare a batch spoiled, or safe, before it's booked" {
  tab = open_standoff(rival: :baker)
  tab.click("Hint")
  expect tab.texts(css(".standing")) == ["Would be safe", "Would spoil"]
  tab.click("Book it")
  expect tab.texts(css(".standing")) == ["Safe", "Spoiled"]
}

test "a hint tries a good booking, and leaves it to be made" {
  tab = open_standoff(rival: :baker)
  tab.click("Hint")
  expect prompt(tab)[1] == "That spoils Odile’s rye (6 loaves)."
  expect tab.count(css(".block:not(.trial)")) == 4
  tab.click("Book it")
  expect tab.count(css(".block:not(.trial)")) == 5 and tab.is_disabled("Hint")
}
