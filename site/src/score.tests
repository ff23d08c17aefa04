import test_tabs { BoundingBox, BrowserTab, css }
import ./playing { Ear, begin, sleep_until_morning }

with test_tabs, Speaker = Ear {}

fn middle(box: BoundingBox) -> F64 { box.x + box.width / 2.0 }

fn expect_hours_under_lines(tab: BrowserTab, width: Int) {
  tab.resize(width, 900)
  (labels, lines) = (tab.bounding_boxes(css(".hours span")), tab.bounding_boxes(css(".hour")))
  for hour in 1..=5 {
    expect (middle(labels[hour]) - middle(lines[hour])).abs() <= 2.0
  }
}

test "each hour is centered under its line" {
  set_time_limit(120s)
  tab = begin()
  sleep_until_morning(tab)
  expect tab.texts(css(".hours span")) == ["12:00", "1:00", "2:00", "3:00", "4:00", "5:00", "6:00"]
  for width in [390, 1280] { expect_hours_under_lines(tab, width) }
}
