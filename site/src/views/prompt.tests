import test_tabs { BrowserTab }
import ../pages { open_after, prompt }

with test_tabs

fn preview(tab: BrowserTab, bread: Str, start: Str) -> Text {
  tab.click(bread)
  tab.hover("Start at {start}")
  prompt(tab)[1]
}

const warning = "Blue’s sourdough and brioche couldn’t both be baked."

test "the preview warns of a clash, but not where both fit or one would spoil" {
  tab = open_after(["sourdough 4:30", "rye 4:10"])
  expect preview(tab, "Brioche", "5:00") == "That squeezes Red’s croissant and pretzel. {warning}"
  expect preview(tab, "Brioche", "4:50").ends_with(warning)
  expect not preview(tab, "Brioche", "3:40").contains("both")
  expect preview(tab, "Brioche", "5:10, spoiling the batch")
    == "That spoils Blue’s brioche (6 loaves)."
}

test "the preview names each new pair, and none that clashes already" {
  tab = open_after(["sourdough 4:30", "rye 4:10", "brioche 5:00", "rye 4:50"])
  expect preview(tab, "Pita", "6:00")
    .ends_with(". Blue’s sourdough and pita couldn’t both be baked, nor brioche and pita.")
}

test "the preview names a clash of the other baker's batches" {
  tab = open_after(["sourdough 4:10", "croissant 3:20", "pita 4:30"])
  expect preview(tab, "Pretzel", "3:50").ends_with(warning)
}
