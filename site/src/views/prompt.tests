import test_tabs { BrowserTab, css, open_tab, wait }
import ../layout { scroll_to }
import ../pages { open_after, prompt }

with test_tabs

fn preview(tab: BrowserTab, bread: Str, start: Str) -> Text {
  tab.click(bread)
  tab.hover("Start at {start}")
  prompt(tab)[1]
}

const warning = "Blue’s sourdough and brioche couldn’t both be baked."

test "the preview warns of a clash, but not where both fit or one would spoil" {
  tab = open_after(["sourdough 4:30", "rye 4:10"])
  expect preview(tab, "Brioche", "5:00") == "That squeezes Red’s croissant and pretzel. {warning}"
  expect preview(tab, "Brioche", "4:50").ends_with(warning)
  expect not preview(tab, "Brioche", "3:40").contains("both")
  expect preview(tab, "Brioche", "5:10, spoiling the batch")
    == "That spoils Blue’s brioche (6 loaves)."
}

test "the preview names each new pair, and none that clashes already" {
  tab = open_after(["sourdough 4:30", "rye 4:10", "brioche 5:00", "rye 4:50"])
  expect preview(tab, "Pita", "6:00")
    .ends_with(". Blue’s sourdough and pita couldn’t both be baked, nor brioche and pita.")
}

test "the preview names a clash of the other baker's batches" {
  tab = open_after(["sourdough 4:10", "croissant 3:20", "pita 4:30"])
  expect preview(tab, "Pretzel", "3:50").ends_with(warning)
}

// Baking the rye at 5:00 has the longest preview of a million that were tried on random market
// days.
fn open_before_long_preview() -> BrowserTab {
  tab = pages.open_morning(
    [:challah, :rye, :baguette, :bagel, :soda],
    [:sourdough, :croissant, :brioche, :focaccia, :pita],
    [
      (2, 9), (9, 11), (4, 13), (8, 7), (1, 3), (6, 2), (2, 15), (6, 8), (1, 7), (5, 0), (2, 20),
      (9, 14),
    ],
    rival: :master,
  )
  tab.click("Rye")
  tab
}

test "a preview keeps its squeezes and risks beside both bakers' clashes" {
  expect preview(open_before_long_preview(), "Rye", "5:00")
    == "That squeezes Gaspard’s sourdough, croissant, brioche and focaccia. "
      + "It leaves your challah, bagel and soda bread at risk. "
      + "Your challah and soda bread couldn’t both be baked, nor bagel and soda bread. "
      + "Gaspard’s sourdough and croissant couldn’t both be baked, nor sourdough and focaccia, "
      + "nor sourdough and pita, nor croissant and brioche, nor brioche and focaccia."
}

test "a long preview is all in sight, and neither moves nor hides the start that a key tries" {
  set_time_limit(120s)
  (width, height) = each((360, 640), (390, 800), (770, 400))
  tab = open_before_long_preview()
  tab.resize(width, height)
  for distance in 0..=900 by 150 {
    tab.click("Rye")
    scroll_to(tab, distance)
    tab.press("right")
    place = tab.bounding_box(css("#start-12"))
    for _ in 0..2 { tab.press("right") }
    expect tab.bounding_box(css(":focus")) == place

    text = tab.bounding_box(css(".prompt [role=status]"))
    expect not text.overlaps(place)
    expect text.y >= max(0.0, tab.bounding_box(css(".booking-sheet")).y)
    expect text.y + text.height <= F64(height)
  }
}

test "a long preview that grows over the pointer stays, and the click still books" {
  tab = open_before_long_preview()
  tab.resize(390, 2000)
  start = tab.bounding_box(css("#start-12"))
  bottom = start.y + start.height + tab.bounding_box(css(".prompt")).height
  tab.resize(390, bottom.ceil().to_int() else panic("it's a height"))

  // Naming the button itself would scroll it clear of the prompt.
  track = css(".equipment .station-oven .track")
  tab.point_at(track, start.x - tab.bounding_box(track).x + 5.0, start.height - 5.0)
  wait(200ms)
  expect tab.bounding_box(css(".prompt")).overlaps(tab.bounding_box(css(".trial")))
  tab.pointer_down()
  tab.pointer_up()
  expect pages.label_of(tab, ".latest") == "Rye: baking 5:00–5:40"
}

test "the prompt spells out the recipe in hand, and none while the rival thinks" {
  tab = open_tab("/")
  words = css(".prompt .in-words")
  expect tab.texts(words) == ["Mix 20 min, rise 40–70, shape 20, rise 30–60, bake 40"]
  tab.click("Brioche")
  tab.hover("Start at 3:40")
  expect tab.texts(words) == ["Mix 30 min, rise 30–50, shape 10, rise 20–50, bake 30"]
  tab.click("Start at 3:40")
  expect tab.texts(words).join("") == ""

  expect open_after(["pita 3:00"]).texts(words)
    == ["Mix 10 min, rise 20–50, fold 10, rise 20–50, shape 20, rise 20–40, bake 20"]
}
