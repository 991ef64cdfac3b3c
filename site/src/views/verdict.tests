import test_tabs { BrowserTab, css, wait }
import ../pages { open_finished, open_round }

with test_tabs

fn verdict_of(tab: BrowserTab) -> List<Text> {
  tab.click("Run the morning")
  expect tab.count(css(".verdict")) == 0
  tab.click("Skip")
  tab.texts(css(".verdict h2"))
}

test "the verdict names whoever baked more" {
  expect verdict_of(open_finished(rival: :master)) == ["Gaspard wins, 4 loaves to 2."]
  expect verdict_of(open_finished()) == ["Red wins, 4 loaves to 2."]

  won = open_round([:soda], [:bagel], [(0, 18), (1, 21), (0, 21)], rival: :baker)
  expect verdict_of(won) == ["You win, 4 loaves to 0."]

  tied = open_round([:soda], [:bagel], [(0, 20), (1, 17)])
  expect verdict_of(tied) == ["It’s a tie, at 0 loaves each."]
  expect tied.texts(css(".epitaph")) == ["Given up", "Given up"]
}

test "a spoiled batch says which booking shut it out" {
  tab = open_finished(rival: :baker)
  expect tab.texts(css(".epitaph")) == ["Given up", "Shut out by your pita (oven, 4:30–4:40)"]
}

test "swapping lists starts the same morning from the other side" {
  tab = open_finished(rival: :baker)
  _ = verdict_of(tab)
  tab.click("Swap lists")
  expect tab.texts(css(".baker-blue .title strong")) == ["Rye", "Soda bread"]
  expect tab.count(css(".block, .verdict, .playhead")) == 0
  wait(5s)
  expect tab.count(css(".block.baker-red")) == 1
}
