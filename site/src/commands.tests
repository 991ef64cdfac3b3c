import random
import test_tabs { BrowserTab, css, open_tab, wait }
import ./layout { scroll_to }
import ./pages { label_of, open_standoff, prompt }
import ./rules/rival { Rival }

with test_tabs

test "a booking can be made and undone with the keys alone" {
  tab = open_tab("/")
  for key in ["n", "n", "n", "n", "right", "right", "right", "left", "enter"] { tab.press(key) }
  expect label_of(tab, ".block:not(.trial)") == "Brioche: mixing 3:10–3:40"
  tab.press("u")
  expect tab.count(css(".block")) == 0
}

test "Enter never books anything but the start that's shown" {
  tab = open_tab("/")
  for key in ["right", "n", "enter"] { tab.press(key) }
  expect tab.count(css(".block")) == 0

  tab.press("right")
  tab.hover("Start at 4:00")
  tab.press("enter")
  expect label_of(tab, ".block:not(.trial)") == "Brioche: mixing 4:00–4:30"
}

test "Space books the start that's shown, though another has the focus" {
  tab = open_tab("/")
  tab.press("right")
  tab.hover("Start at 4:00")
  tab.press("space")
  expect label_of(tab, ".block:not(.trial)") == "Sourdough: mixing 4:00–4:20"
}

type Gesture = earlier | later | next_recipe | focus | point_early | point_late | point_away

fn make(tab: BrowserTab, gesture: Gesture) {
  match gesture {
    :earlier => tab.press("left")
    :later => tab.press("right")
    :next_recipe => tab.press("n")
    :focus => tab.focus("Start at 3:30")
    :point_early => tab.hover("Start at 3:00")
    :point_late => tab.hover("Start at 6:30, spoiling the batch")
    :point_away => tab.hover("Undo")
  }
}

test "however a start was reached, a key books just what's shown" {
  var rng = random.new(each(0..10))
  tab = open_tab("/")
  tab.press("right")
  for gesture in rng.sample(Gesture.all, 4) { make(tab, gesture) }

  is_on_a_start = tab.count(css(".opening button:focus")) == 1
  shown = if tab.count(css(".trial")) == 1 { label_of(tab, ".trial") } else { none }
  tab.press(each("enter", "space", "shift+enter", "shift+space"))
  if is_on_a_start and shown is not none {
    expect label_of(tab, ".block:not(.trial)") == shown
  } else {
    expect tab.count(css(".block:not(.trial)")) == 0
  }
}

test "a pointer that's resting on a × doesn't take the place of a hint" {
  tab = pages.open_morning([:pita, :sourdough], [:rye, :soda], [])
  tab.click(each("Pita", "Sourdough"))
  tab.point_at("Start at 6:20, spoiling the batch", 10.0, 10.0)
  tab.press("h")
  wait(100ms)
  expect tab.count(css(".trial")) == 1 and not prompt(tab)[0].contains("6:20–")
}

// The window is short, so the keys scroll the timeline under the pointer as well as changing it.
test "the keys do the same wherever the pointer is resting" {
  set_time_limit(120s)
  var rng = random.new(each(0..4))
  plain = open_tab("/", browser: "plain")
  pointed = open_tab("/", browser: "pointed")
  for tab in [plain, pointed] { tab.resize(1280, 540) }

  pointed.point_at(css("#start-{rng.below(22)}"), 10.0, 10.0)
  keys = ["n", "right", "right", "left", "pagedown", "pageup"]
  for key in ["n", "right"] + rng.sample(keys, 6) + rng.sample(keys, 6) {
    for tab in [plain, pointed] { tab.press(key) }

    wait(200ms)
    expect prompt(pointed) == prompt(plain)
  }
}

fn open_market_day() -> BrowserTab {
  pages.open_morning(
    [:croissant, :challah, :ciabatta, :soda, :pretzel],
    [:sourdough, :rye, :baguette, :bagel, :focaccia],
    [],
  )
}

test "in a narrow window, the start that a key tries isn't hidden behind the prompt" {
  tab = open_market_day()
  tab.resize(740, 760)
  tab.press("right")
  expect not tab.bounding_box(css(".trial")).overlaps(tab.bounding_box(css(".prompt")))
}

test "whatever the window and its scroll, the keys bring the focus clear of the prompt" {
  set_time_limit(120s)
  (width, height) = each((360, 640), (740, 400), (1280, 360))
  tab = open_market_day()
  tab.resize(width, height)
  for distance in 0..=800 by 50 {
    scroll_to(tab, distance)
    tab.press("right")
    focus = tab.bounding_box(css(":focus"))
    expect 0.0 <= focus.y and focus.y + focus.height <= F64(height)
    expect not focus.overlaps(tab.bounding_box(css(".prompt")))
  }
}

test "holding U takes back one booking, and another press takes back another" {
  tab = pages.open_close_finish()
  tab.key_down("u")
  for _ in 0..20 { tab.key_repeat("u") }
  tab.key_up("u")
  expect tab.count(css(".block")) == 10
  expect label_of(tab, ".latest") == "Croissant: shaping 6:00–6:20"

  tab.press("u")
  expect tab.count(css(".block")) == 9
  expect label_of(tab, ".latest") == "Brioche: mixing 5:30–6:00"
}

// What the key's first stroke leaves saved has to stay saved for as long as it's held.
fn expect_repeats_save_nothing(tab: BrowserTab, key: Str) {
  tab.key_down(key)
  saved = tab.stored(:local, "round")
  for _ in 0..3 {
    tab.key_repeat(key)
    expect tab.stored(:local, "round") == saved
  }

  tab.key_up(key)
}

test "holding a shortcut changes the game no more than one press does" {
  rival = each(none, some(Rival.baker))
  tab = if each(false, true) {
    pages.open_finished(rival: rival)
  } else {
    open_standoff(rival: rival)
  }

  for command in all() { expect_repeats_save_nothing(tab, command.keys) }
}

test "holding a key on a control changes the game no more than one press does" {
  tab = open_standoff()
  tab.focus(each("Undo", "New morning", "Start at 4:30"))
  expect_repeats_save_nothing(tab, each("enter", "space"))
}

test "holding an arrow goes on through the starts" {
  tab = open_tab("/")
  tab.key_down("right")
  for _ in 0..3 { tab.key_repeat("right") }
  expect label_of(tab, ".trial") == "Sourdough: mixing 3:30–3:50"
}
