import test_tabs { BrowserTab, css, open_tab }
import ../pages { label_of, open_after }
import ../rules/helpers { special_order }

with test_tabs

// The marks along a row, a slot each, with a dot where there's no start.
fn marks(tab: BrowserTab) -> Text {
  List.filled_by(24, slot => tab.texts(css("#start-{slot}")).first() else ".").join("")
}

test "the café's jobs can't be undone, and take starts from the sourdough" {
  tab = open_after([], kitchen: :cafe_order)
  expect tab.is_disabled("Undo")
  expect marks(tab) == "+×...+++++×××××××××××××."
}

test "a job puts a batch at risk, and a baker's booking gets the blame" {
  opening: List<Text> = ["sourdough 3:00", "rye 3:20", "pita 3:50"]
  tab = open_after(opening, kitchen: :cafe_order)
  expect tab.texts(css("#recipe-sourdough .standing")) == ["At risk"]
  for button in ["Rye", "Start at 4:00"] { tab.click(button) }
  expect tab.texts(css("#recipe-sourdough .standing")) == ["Spoiled"]
  expect tab.texts(css(".epitaph")) == ["Shut out by Red’s rye (bench, 4:00–4:10)"]

  expect open_after(opening + ["rye 4:00"]).count(css("#recipe-sourdough.is-open")) == 1
}

test "a pita can't be mixed too long before a cold oven is ready" {
  tab = open_after([], kitchen: :cold_oven)
  tab.click("Pita")
  expect marks(tab).starts_with("×+")
}

test "the wedding cake makes two batches clash that otherwise don't" {
  opening: List<Text> = ["sourdough 4:10", "rye 3:40"]
  expect open_after(opening, kitchen: :wedding_cake).texts(css(".baker-blue .clash p"))
    == ["Clashes with brioche", "Clashes with sourdough"]
  expect open_after(opening).count(css(".clash p")) == 0
}

test "Swap lists keeps the kitchen's jobs, and no other bookings" {
  tab = open_after(["sourdough 4:10", "rye 3:40"], kitchen: :wedding_cake)
  pages.book_the_rest(tab)
  pages.run_morning(tab)
  tab.click("Swap lists")
  expect tab.count(css(".job")) == 3 and tab.count(css(".block")) == 0
}

test "the chosen kitchen's jobs are named on their equipment, and outlast a reload" {
  tab = open_tab("/")
  expect tab.count(css(".job")) == 0
  pages.deal_new(tab, ["Wedding cake"])
  tab.reload()
  expect tab.texts(css(".job")) == ["Wedding cake", "Wedding cake", "Wedding cake"]
  expect label_of(tab, ".station-bench .job") == "Wedding cake: the shop’s job 5:40–6:20"
  expect tab.attribute(css(".station-oven .job"), "style") == "left: 37.5%; width: 12.5%;"

  pages.deal_new(tab, ["Cold oven"])
  expect tab.texts(css(".station-oven .job")) == ["Warming up"] and tab.count(css(".job")) == 1
  pages.deal_new(tab, [])
  expect tab.count(css(".job")) == 0
}

test "a special order takes starts from the sourdough" {
  expect marks(open_after([], kitchen: special_order(:mixer, "4:00", 30)))
    == "+++++....+×××××××××××××."
  expect marks(open_after([], kitchen: special_order(:oven, "6:30", 30)))
    == "+++++++××××××××××××××××."
}

test "a special order puts a batch at risk, gets no blame and outlasts Undo" {
  opening: List<Text> = ["sourdough 3:00", "rye 3:20", "pita 3:50"]
  tab = open_after(opening, kitchen: special_order(:bench, "4:30", 20))
  expect tab.texts(css("#recipe-sourdough .standing")) == ["At risk"]
  pages.book(tab, ["rye 4:10"])
  expect tab.texts(css("#recipe-sourdough .standing")) == ["Spoiled"]
  expect tab.texts(css(".epitaph")) == ["Shut out by Red’s rye (bench, 4:10–4:20)"]

  tab.click("Undo")
  expect tab.count(css(".station-bench .block:not(.trial)")) == 0
  expect tab.count(css(".block:not(.trial)")) == 3
  expect label_of(tab, ".station-bench .job") == "Special order: the shop’s job 4:30–4:50"
}

test "a job's name is on the job if there's room, and otherwise beside its equipment" {
  set_time_limit(120s)
  (minutes, width) = (each(10, 20), each(390, 800, 1280))
  tab = open_after([], kitchen: special_order(:bench, "6:40", minutes))
  tab.resize(width, 800)
  place = if minutes == 10 or width == 390 { ".job-key" } else { ".job span" }
  expect tab.texts(css(".station-bench {place}")) == ["Special order"]
  expect tab.texts(css(".job-key, .job span")) == ["Special order"]
  expect not tab.overflows_horizontally(css("html, .job"))
}
