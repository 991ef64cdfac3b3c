import test_tabs { css, open_tab, wait }
import ../pages { open_morning, open_saved }

with test_tabs

test "the rival answers, and nothing can be booked while it thinks" {
  tab = open_tab("/")
  tab.click("Start at 3:00")
  expect tab.count(css(".opening")) == 0 and tab.is_disabled("Pita") and tab.is_disabled("Rye")
  wait(10s)
  expect tab.count(css(".block.baker-red")) == 1
  expect tab.count(css(".opening")) == 4 and not tab.is_disabled("Pita")
}

test "the rival goes on alone once the person has nothing left" {
  tab = open_morning([:soda], [:bagel], [(0, 22)], rival: :master)
  wait(10s)
  expect tab.count(css(".block.baker-red")) == 3
}

test "Undo takes back a booking along with the rival's answer" {
  tab = open_tab("/")
  expect tab.is_disabled("Undo")
  tab.click("Start at 3:00")
  wait(each(500ms, 5s))
  tab.click("Undo")
  wait(5s)
  expect tab.count(css(".block")) == 0 and tab.is_disabled("Undo")
}

test "between two people, Undo takes back one booking" {
  tab = open_morning([:brioche], [:rye], [(0, 1), (1, 0)])
  tab.click("Undo")
  expect tab.count(css(".block")) == 1 and not tab.is_disabled("Rye")
}

test "lists that were saved by hand are played again if their order has no deal of their length" {
  // Five recipes against four fit around this order, but no five against five do.
  tab = open_saved(
    `{"stet_version":2,"length":"four","earlier":[{"blue":5,"red":12}],"today":{"first":"red",`
      + `"deal":{"blue":["ciabatta","bagel","soda","pretzel","focaccia"],`
      + `"red":["brioche","rye","baguette","pita"]},`
      + `"setup":{"special_order":{"station":"mixer","start":0,"length":12}}}}`
  )
  lists = tab.texts(css(".title strong"))
  pages.book_the_rest(tab)
  pages.run_morning(tab)
  tab.click("Next morning")
  expect tab.is_visible("Morning 3 of 4") and tab.texts(css(".title strong")) == lists
}

test "lists of one that were saved by hand count as Quiet Monday, and the next pair has three" {
  tab = open_saved(
    `{"stet_version":2,"length":"four","earlier":[{"blue":0,"red":0}],`
      + `"today":{"first":"red","deal":{"blue":["rye"],"red":["brioche"]}}}`
  )
  pages.book(tab, ["brioche 6:30", "rye 6:20"])
  tab.click("New morning")
  expect tab.is_checked("Quiet Monday")
  tab.click("Cancel")

  pages.run_morning(tab)
  tab.click("Next morning")
  expect tab.texts(css(".scoreboard :is(h2, .kitchen)"))
    == ["Morning 3 of 4", "Kitchen: Café order"]
  expect tab.count(css(".baker-blue .recipe")) == 3 and tab.count(css(".baker-red .recipe")) == 3
}
