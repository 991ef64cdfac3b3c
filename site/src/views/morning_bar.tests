import test_tabs { BoundingBox, BrowserTab, css, wait }
import ../layout { is_in_window, scroll_to }
import ../pages

with test_tabs

// A Market day match of 2, which has been won against Pip. Its page is the tallest there is.
fn open_won_match(width: Int, height: Int) -> BrowserTab {
  today = pages.morning_of(
    [:croissant, :challah, :brioche, :pretzel, :focaccia],
    [:sourdough, :rye, :ciabatta, :baguette, :pita],
    [
      (5, 0), (0, 2), (5, 6), (0, 5), (5, 11), (0, 8), (6, 3), (1, 4), (7, 6), (1, 10), (8, 7),
      (1, 15), (8, 13), (2, 9), (8, 18), (2, 15), (9, 12), (2, 20), (9, 16), (3, 13), (3, 17),
    ],
    rival: :apprentice,
    first: :red,
  )
  tab = pages.open_match_at(:two, [(14, 9)], today)
  tab.resize(width, height)
  tab.set_frame_rate(4)
  tab
}

// Returns the place where the button was, once the pointer had been brought to it.
fn click_and_wait(tab: BrowserTab, button: Str) -> BoundingBox {
  tab.hover(button)
  spot = tab.bounding_box(button)
  tab.click(button)
  wait(2s)
  spot
}

fn is_clear(tab: BrowserTab, spot: BoundingBox) -> Bool {
  not spot.overlaps(tab.bounding_box("Undo")) and not spot.overlaps(tab.bounding_box("New morning"))
}

test "at the foot of a short window, a second click where Play was pauses the morning" {
  tab = open_won_match(1366, 650)
  for button in ["Run the morning", "Pause"] { tab.click(button) }
  scroll_to(tab, 2000)
  _ = click_and_wait(tab, "Play")
  tab.pointer_down()
  tab.pointer_up()
  expect tab.is_visible("Play") and tab.count(css(".block")) == 21
  expect pages.records(tab)[0] == "1 won, 0 lost, 0 tied"
}

test "Run the morning and Replay show the bakery, but put no Undo or New morning in their place" {
  tab = open_won_match(1366, 650)
  for button in ["Run the morning", "Replay"] {
    scroll_to(tab, 2000)
    expect is_clear(tab, click_and_wait(tab, button))
    expect is_in_window(tab, css(".scene"), 650)
    tab.click("Skip")
  }
}

test "in a single morning, Run the morning shows the bakery and stops short of Undo" {
  tab = pages.open_close_finish()
  tab.resize(1366, 650)
  scroll_to(tab, 2000)
  _ = click_and_wait(tab, "Run the morning")
  expect is_in_window(tab, css(".scene"), 650) and tab.count(css(".scoreboard")) == 0

  undo = tab.bounding_box("Undo")
  expect undo.y + undo.height <= 0.0
}

test "in a window too short for both, Run the morning shows the bakery before the scoreboard" {
  tab = open_won_match(1366, 360)
  _ = click_and_wait(tab, "Run the morning")
  expect is_in_window(tab, css(".scene"), 360) and not is_in_window(tab, css(".scoreboard"), 360)
}

test "whatever the window and its scroll, the morning's buttons leave a safe spot and the save" {
  set_time_limit(120s)
  (width, height) = each((1366, 650), (1280, 480), (900, 600), (740, 360), (390, 800))
  tab = open_won_match(width, height)
  saved = tab.stored(:local, "round")
  for top in [0, 30, 200, 350, 2000] {
    tab.reload()
    for button in ["Run the morning", "Pause", "Play", "Skip", "Replay"] {
      scroll_to(tab, top)
      spot = click_and_wait(tab, button)
      expect is_clear(tab, spot) and tab.stored(:local, "round") == saved
      match button {
        "Play" => expect tab.bounding_box("Pause") == spot
        "Pause" => expect tab.bounding_box("Play") == spot
        "Run the morning" | "Replay" => expect is_in_window(tab, css(".scene"), height)
          and is_in_window(tab, css(".scoreboard"), height)
        else => {}
      }
    }
  }
}
