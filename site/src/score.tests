import test_tabs { BrowserTab, css }
import ./helpers { Ear, begin, middle, sleep_until_morning }

with test_tabs, Speaker = Ear {}

fn expect_hours_under_lines(tab: BrowserTab, width: Int) {
  tab.resize(width, 900)
  (labels, lines) = (tab.bounding_boxes(css(".hours span")), tab.bounding_boxes(css(".hour")))
  for hour in 1..=5 {
    expect (middle(labels[hour]).0 - middle(lines[hour]).0).abs() <= 2.0
  }

  // No label runs into the next, or off the score.
  sheet = tab.bounding_box(css(".score"))
  expect 0.0 <= sheet.x <= labels[0].x and sheet.x + sheet.width <= F64(width)
  for hour, label in labels {
    expect label.x + label.width <= (labels.get(hour + 1)?.x else (sheet.x + sheet.width))
  }
}

test "each hour is centered under its line, and can be read, at any width" {
  set_time_limit(120s)
  tab = begin()
  sleep_until_morning(tab)
  expect tab.texts(css(".hours span")) == ["12:00", "1:00", "2:00", "3:00", "4:00", "5:00", "6:00"]
  for width in [390, 1280] { expect_hours_under_lines(tab, width) }
  for width in 320..2000 by 83 { expect_hours_under_lines(tab, width) }
}
