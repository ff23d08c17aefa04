// Pausing the night, and carrying on.
import test_tabs { css, role, wait }
import ./helpers { Ear, begin, ledger }
import ./speaker { Speaker }

with test_tabs, Speaker = Ear {}

test "a pause holds the clock, the water and the rain, until the player carries on" {
  tab = begin()
  wait(3100ms)
  tab.press("escape")
  wait(1m)
  tab.press("down")
  expect Speaker.set_rain.calls.last()?.args.gain == 0.0
  tab.click("Carry on")
  expect ledger(tab) == "1 0 0 0 1" and tab.is_visible("Pick up the copper pot")
  wait(2100ms)
  expect tab.texts(role(:timer)) == ["12:10 am"] and ledger(tab) == "4 1 0 0 3"
  expect Speaker.set_rain.calls.last()?.args.gain == 0.12
}

test "leaving the tab pauses the night, and Escape carries on" {
  tab = begin()
  tab.hide()
  tab.show()
  expect tab.is_visible("The rain can wait")
  tab.press("escape")
  expect not tab.is_visible("The rain can wait") and Speaker.wake.calls.size == 2
}

test "holding Escape leaves the night paused" {
  tab = begin()
  tab.key_down("escape")
  tab.key_repeat("escape")
  tab.key_up("escape")
  expect tab.is_visible("The rain can wait")
}

test "on a short screen the pause opens at its top, and Enter still carries on" {
  (width, height) = each((375, 600), (800, 390))
  tab = begin()
  tab.resize(width, height)
  tab.click("Pause")
  sheet = tab.bounding_box(role(:dialog))
  for part in ["dialog h2", "dialog p:first-of-type", "dialog footer"] {
    box = tab.bounding_box(css(part))
    expect 0.0 <= sheet.y <= box.y and box.y + box.height <= sheet.y + sheet.height <= F64(height)
  }

  tab.press("enter")
  expect not tab.is_visible("The rain can wait")
}
