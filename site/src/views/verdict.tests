import test_tabs { BrowserTab, css, wait }
import ../pages { open_finished, open_morning }

with test_tabs

fn verdict_of(tab: BrowserTab) -> List<Text> {
  tab.click("Run the morning")
  expect tab.count(css(".verdict")) == 0
  tab.click("Skip")
  tab.texts(css(".verdict h2"))
}

test "the verdict names whoever baked more" {
  expect verdict_of(open_finished(rival: :master)) == ["Gaspard wins, 4 loaves to 2."]
  expect verdict_of(open_finished()) == ["Red wins, 4 loaves to 2."]

  won = open_morning([:soda], [:bagel], [(0, 18), (1, 21), (0, 21)], rival: :baker)
  expect verdict_of(won) == ["You win, 4 loaves to 0."]

  tied = open_morning([:soda], [:bagel], [(0, 20), (1, 17)])
  expect verdict_of(tied) == ["It’s a tie, at 0 loaves each."]
  expect tied.texts(css(".epitaph")) == ["Given up", "Given up"]
}

test "one loaf is enough for either baker to win, and only the loser looks glum" {
  blue = pages.open_close_finish()
  expect verdict_of(blue) == ["Blue wins, 8 loaves to 7."]
  expect blue.count(css(".baker-blue.is-glad, .baker-red.is-glum")) == 2

  red = open_morning(
    [:pita, :soda],
    [:pretzel, :focaccia],
    [(0, 0), (2, 1), (0, 3), (2, 4), (0, 5), (2, 7), (1, 22), (3, 21)],
  )
  expect verdict_of(red) == ["Red wins, 3 loaves to 2."]
  expect red.count(css(".baker-red.is-glad, .baker-blue.is-glum")) == 2

  tied = open_morning([:soda], [:bagel], [(0, 0), (1, 2), (0, 3), (1, 7), (1, 10)])
  expect verdict_of(tied) == ["It’s a tie, at 4 loaves each."]
  expect tied.count(css(".is-glad")) == 2
}

test "swapping lists starts the same morning from the other side" {
  tab = open_finished(rival: :baker)
  _ = verdict_of(tab)
  tab.click("Swap lists")
  expect tab.texts(css(".baker-blue .title strong")) == ["Rye", "Soda bread"]
  expect tab.count(css(".block, .verdict, .playhead")) == 0
  wait(5s)
  expect tab.count(css(".block.baker-red")) == 1
}

test "a double click on Next morning books nothing, though a start appears under the pointer" {
  tab = pages.open_match(:two, [pages.game_a])
  tab.resize(640, 800)
  pages.run_morning(tab)
  wait(1s)
  button = tab.bounding_box("Next morning")
  tab.double_click("Next morning")
  expect tab.texts(css(".scoreboard h2")) == ["Morning 2 of 2"]
  expect tab.count(css(".block:not(.trial)")) == 0

  track = tab.bounding_box(css(".equipment .station-mixer .track"))
  expect track.y < button.y + button.height / 2.0 < track.y + track.height
}
