import test_tabs { css, wait }
import ../pages { open_finished, prompt }

with test_tabs

test "the morning runs a slot a second, and counts loaves as they leave the oven" {
  tab = open_finished()
  tab.set_frame_rate(5)
  tab.click("Run the morning")
  wait(9600ms)
  expect prompt(tab) == ["4:30 a.m.", "Loaves baked: Blue 0, Red 0."]
  expect tab.texts(css(".shop-sign")) == ["CLOSED"]
  wait(1s)
  expect tab.texts(css(".rack .count")) == ["2", "0"]

  tab.click("Pause")
  wait(1m)
  expect prompt(tab) == ["4:40 a.m.", "Loaves baked: Blue 2, Red 0."]
  tab.click("Play")
  wait(1m)
  expect tab.texts(css(".rack .count")) == ["2", "4"]
  expect tab.texts(css(".shop-sign")) == ["OPEN"]

  tab.click("Replay")
  expect prompt(tab) == ["3:00 a.m.", "Loaves baked: Blue 0, Red 0."]
}

test "the scene shows what's booked for the time on the slider" {
  tab = open_finished()
  tab.click("Run the morning")
  tab.type("Time of the morning", "9")
  expect tab.count(css("#mixer.busy, #oven.busy")) == 2 and tab.count(css("#bench.busy")) == 0
  expect tab.count(css("#batch-pita .baking, #batch-rye .spoiled, #batch-soda .kneaded")) == 3
  expect tab.attribute(css("#hour-hand"), "transform") == "rotate(135)"
  expect tab.attribute(css("#minute-hand"), "transform") == "rotate({4 * 360 + 180})"
  expect tab.attribute(css(".playhead div"), "style") == "left: 37.5%;"

  tab.click("Skip")
  expect ["pita", "rye", "soda"].map(bread => tab.count(css("#batch-{bread} .loaf"))) == [2, 0, 4]
  expect tab.attribute(css("#batch-pita"), "transform") == "translate(97 144)"
  expect tab.count(css(".baker-blue.is-glum, .baker-red.is-glad")) == 2
}

test "Undo during the morning stops it, and goes back to booking" {
  tab = open_finished()
  tab.click("Run the morning")
  wait(2s)
  tab.click("Undo")
  wait(2s)
  expect pages.label_of(tab, ".scene") == "The bakery at 3:00"
  tab.click("Start at 5:10")
  expect tab.is_visible("Run the morning")
}
