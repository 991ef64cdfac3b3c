import test_tabs { css, wait }
import ../pages { open_morning, open_standoff }
import ../rules/slots

with test_tabs

test "the cards count each baker's loaves, and only once a booking is made" {
  tab = open_standoff(rival: :baker)
  tab.hover("Start at 4:30")
  expect tab.texts(css(".baker-card dd")) == ["0", "10", "0", "0", "10", "0"]
  expect tab.texts(css(".baker-card p")) == [
    "Watch your pita. One booking could spoil it.",
    "“Nice pita. Pity if something got in its way.”",
  ]

  tab.click("Start at 4:30")
  expect tab.texts(css(".baker-card dd")) == ["2", "8", "0", "0", "4", "6"]
  expect tab.texts(css(".baker-card p")) == [
    "The pale bars show where each step still fits. Keep yours wide.",
    "“There goes my rye. I won’t forget this.”",
  ]
}

test "a card says when its baker has nothing left to book" {
  tab = open_morning([:soda], [:bagel], [(0, 0), (1, 2), (0, 3)], rival: :baker)
  expect tab.texts(css(".baker-card dd")) == ["4", "0", "0", "0", "4", "0"]
  expect tab.texts(css(".baker-card.baker-blue p")) == ["You have nothing left to book."]
}

test "a rival ruins a batch that's left at risk, and gloats" {
  moves: List<(Size, slots.Slot)> = [(0, 0), (2, 1), (0, 4), (2, 6), (1, 15)]
  tab = open_morning([:rye, :soda], [:pita, :sourdough], moves, rival: :baker)
  wait(5s)
  expect tab.texts(css("#recipe-rye .standing")) == ["Spoiled"]
  expect tab.texts(css(".remark")) == ["“Shame about the rye. The ducks will enjoy it.”"]
}
