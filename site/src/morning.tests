import test_tabs { becomes_true, css, wait }
import ./helpers {
  Ear, bay_of, begin, catch_first_leak, ledger, middle, press_window, sleep_until_morning,
}
import ./speaker { Speaker }

with test_tabs, Speaker = Ear {}

// Worked out from their rhythms, a shower's four leaks let in 228, 180, 160 and 133 drops.
test "the ceiling has a stain under each leak, of just the drops that weren't caught" {
  set_time_limit(120s)
  tab = begin()
  leak = catch_first_leak(tab)
  sleep_until_morning(tab)

  // The pot took 56 of the first leak's drops.
  expect bay_of(tab, ".stain-count", text: "172") == leak
  place = tab.attribute(css(".stain-count", text: "172"), "transform") else ""
  expect tab.count(css(".stain[transform^='{place} scale(104.9']")) == 1

  // The later leaks may have opened over other vessels.
  on_floor = tab.texts(css(".stain-count")).sum(count => count.to_int() else panic("not a count"))
  expect ledger(tab) == "701 0 {701 - on_floor} 0 {on_floor}"
  expect tab.is_visible("You kept {(701 - on_floor) * 100 / 701}% of the rain off the floor.")
  expect tab.texts(css("h1")) == ["Send for the plasterer"]
  tab.reload()
  expect tab.texts(css(".best")) == ["Best: {(701 - on_floor) * 100 / 701}% dry"]
}

test "a click that was meant for the attic works none of the morning's controls" {
  set_time_limit(120s)
  tab = begin()
  tab.resize(390, 740)
  tab.set_frame_rate(4)
  wait(172s)
  expect becomes_true(2s, () => tab.count(css(".morning")) == 1)
  wait(300ms)
  (untouched, boxes) = (tab.screen(), tab.bounding_boxes(css(".morning :is(a, button, input)")))
  for box in boxes {
    press_window(tab, middle(box))
    expect tab.screen() == untouched
  }

  // Once it can be seen, the same click starts another night.
  wait(1500ms)
  press_window(tab, middle(boxes[0]))
  expect tab.is_visible("Begin the night")
}
