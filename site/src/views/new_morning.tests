import test_tabs { css, wait }
import ../pages { open_standoff }

with test_tabs

test "a new morning has the rival and the number of recipes that were chosen" {
  tab = open_standoff()
  tab.click("New morning")
  tab.click("Gaspard")
  tab.click("Market day")
  tab.click("Deal the recipes")
  expect tab.texts(css(".baker-card h2")) == ["You", "Gaspard"]
  expect tab.count(css(".recipe")) == 10 and tab.count(css(".block")) == 0
}

test "a choice that's canceled changes nothing, and isn't remembered" {
  tab = open_standoff(rival: :baker)
  tab.click("New morning")
  expect tab.is_visible("This ends the game you’re in.")
  tab.click("Pip")
  tab.click("Cancel")
  expect tab.count(css(".block")) == 4
  tab.click("New morning")
  expect tab.is_checked(css("input[aria-label=Odile]"))
}

test "a rival that was thinking doesn't move in the new morning" {
  tab = open_standoff(rival: :baker)
  tab.click("Start at 4:20")
  tab.click("New morning")
  tab.click("A friend")
  tab.click("Deal the recipes")
  wait(5s)
  expect tab.texts(css(".baker-card h2")) == ["Blue", "Red"] and tab.count(css(".block")) == 0
}
