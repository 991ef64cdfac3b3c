import test_tabs { css }
import ../pages { open_standoff }

with test_tabs

test "the bakers' faces show who has just lost a batch" {
  tab = open_standoff()
  expect tab.count(css(".figure.is-calm")) == 2
  tab.click("Start at 4:30")
  expect tab.count(css(".baker-blue.is-glad")) == 1 and tab.count(css(".baker-red.is-glum")) == 1
}

test "the played morning shows each of the shop's jobs at just its time" {
  tab = pages.open_morning([:soda], [:bagel], [(0, 22), (1, 19)], kitchen: :wedding_cake)
  expect tab.count(css(".job-sign, .busy")) == 0
  tab.click("Run the morning")
  for slot in 0..=18 {
    tab.type("Time of the morning", "{slot}")
    stations: List<Text> = match slot {
      0..=1 => ["mixer"]
      9..=11 => ["oven"]
      16..=18 => ["bench"]
      else => []
    }

    expect tab.texts(css(".job-sign")) == List<Text>.filled(stations.size, "Wedding cake")
    expect tab.count(css(".busy")) == stations.size
    for it in stations {
      expect tab.count(css("#{it}.busy, .job-sign.station-{it}")) == 2
    }
  }

  tab.type("Time of the morning", "20")
  expect tab.count(css(".job-sign, #bench.busy")) == 0
}
