import test_tabs { BrowserTab, css, wait }
import ./helpers { Ear, begin, catch_first_leak, enter, heard, middle, sleep_until_morning }
import ./speaker { Speaker }

with test_tabs, Speaker = Ear {}

fn expect_hours_under_lines(tab: BrowserTab, width: Int) {
  tab.resize(width, 900)
  (labels, lines) = (tab.bounding_boxes(css(".hours span")), tab.bounding_boxes(css(".hour")))
  for hour in 1..=5 {
    expect (middle(labels[hour]).0 - middle(lines[hour]).0).abs() <= 2.0
  }

  // No label runs into the next, or off the score.
  sheet = tab.bounding_box(css(".score"))
  expect 0.0 <= sheet.x <= labels[0].x and sheet.x + sheet.width <= F64(width)
  for hour, label in labels {
    expect label.x + label.width <= (labels.get(hour + 1)?.x else (sheet.x + sheet.width))
  }
}

test "each hour is centered under its line, and can be read, at any width" {
  set_time_limit(120s)
  tab = begin()
  sleep_until_morning(tab)
  expect tab.texts(css(".hours span")) == ["12:00", "1:00", "2:00", "3:00", "4:00", "5:00", "6:00"]
  for width in [390, 1280] { expect_hours_under_lines(tab, width) }
  for width in 320..2000 by 83 { expect_hours_under_lines(tab, width) }
}

test "the score has the pot's notes, and plays them again from wherever it's asked to" {
  set_time_limit(120s)
  tab = begin()
  _ = catch_first_leak(tab)
  tab.click("Mute")
  sleep_until_morning(tab)
  expect (tab.attribute(css(".notes.voice-pot"), "d") else "").bytes.count(byte => byte == 'M')
    == 56

  earlier = heard(:ring(:pot)).size
  tab.type("Time of night", "2")
  tab.click("Play it back")
  wait(2800ms)
  tab.click("Pause")
  wait(3s)
  expect heard(:ring(:pot))[earlier..].map(cue => cue.cents) == [20, 25, 30]
  expect Speaker.set_muted.calls.last()?.args.is_muted == false

  tab.type("Time of night", "71")
  tab.click("Play it back")
  wait(4s)
  expect tab.is_visible("Play it back") and tab.value("Time of night") == "72"
}

test "the score has no notes from a night that was given up" {
  set_time_limit(120s)
  tab = begin()
  _ = catch_first_leak(tab)
  wait(2s)
  for label in ["Pause", "Give up the night", "Begin the night", "Pick up the copper pot"] {
    enter(tab, label)
  }

  sleep_until_morning(tab)
  expect tab.attribute(css(".notes.voice-pot"), "d") == ""
}
