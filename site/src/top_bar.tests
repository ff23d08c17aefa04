import test_tabs { css, role, wait }
import ./helpers { Ear, bay_of, begin, catch_first_leak, ledger, remark }

with test_tabs, Speaker = Ear {}

test "a pause holds the clock, the water and the rain, until the player carries on" {
  tab = begin()
  wait(3100ms)
  tab.press("escape")
  wait(1m)
  tab.press("down")
  expect Speaker.set_rain.calls.last()?.args.gain == 0.0
  tab.click("Carry on")
  expect ledger(tab) == "1 0 0 0 1" and tab.is_visible("Pick up the copper pot")
  wait(2100ms)
  expect tab.texts(role(:timer)) == ["12:10 am"] and ledger(tab) == "4 1 0 0 3"
  expect Speaker.set_rain.calls.last()?.args.gain == 0.12
}

test "leaving the tab pauses the night, and Escape carries on" {
  tab = begin()
  tab.hide()
  tab.show()
  expect tab.is_visible("The rain can wait")
  tab.press("escape")
  expect not tab.is_visible("The rain can wait") and Speaker.wake.calls.size == 2
}

test "giving up halfway through an errand leaves nothing of it for the next night" {
  tab = begin()
  for name in ["down", "left", "left", "down"] { tab.press(name) }
  tab.click("Pause")
  tab.click("Give up the night")
  tab.click("Begin the night")
  expect remark(tab) == "Pick up a pot. Click it, or press ↓."
  wait(2s)
  expect bay_of(tab, ".figure") == 6 and tab.is_visible("Pick up the copper pot")
}

test "muting shows each sound where it's made" {
  tab = begin()
  wait(3100ms)
  expect tab.count(css(".attic .echo")) == 0
  tab.click("Mute")
  expect bay_of(tab, ".attic .echo") == bay_of(tab, ".hole")
    and tab.count(css(".attic .echo .voice-floor")) == 1
  tab.click("Mute")
  tab.click("Show sounds")
  expect tab.count(css(".attic .echo")) == 0
  expect Speaker.set_muted.calls.map(call => call.args.is_muted) == [true, false]
}

test "a shown note is as far up as its pot is full" {
  tab = begin()
  tab.click("Show sounds")
  _ = catch_first_leak(tab)
  wait(5300ms)

  // Seven drops fill an eighth of the pot.
  expect tab.count(css(".attic .voice-pot .note[transform='translate(0 -33.75)']")) == 1
}

test "holding Escape leaves the night paused" {
  tab = begin()
  tab.key_down("escape")
  tab.key_repeat("escape")
  tab.key_up("escape")
  expect tab.is_visible("The rain can wait")
}

test "on a short screen the pause opens at its top, and Enter still carries on" {
  (width, height) = each((375, 600), (800, 390))
  tab = begin()
  tab.resize(width, height)
  tab.click("Pause")
  sheet = tab.bounding_box(role(:dialog))
  for part in ["dialog h2", "dialog p:first-of-type", "dialog footer"] {
    box = tab.bounding_box(css(part))
    expect 0.0 <= sheet.y <= box.y and box.y + box.height <= sheet.y + sheet.height <= F64(height)
  }

  tab.press("enter")
  expect not tab.is_visible("The rain can wait")
}
