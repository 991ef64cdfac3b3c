import test_tabs { css }
import ../pages { open_standoff }

with test_tabs

test "the bakers' faces show who has just lost a batch" {
  tab = open_standoff()
  expect tab.count(css(".figure.is-calm")) == 2
  tab.click("Start at 4:30")
  expect tab.count(css(".baker-blue.is-glad")) == 1 and tab.count(css(".baker-red.is-glum")) == 1
}
