// Going from one screen to the next, and what's left behind.
import test_tabs { css, open_tab, role, wait }
import ./helpers {
  Ear, bay_of, begin, enter, heard, ledger, press_bay, remark, sleep_until_morning,
}
import ./speaker { Speaker }

with test_tabs, Speaker = Ear {}

test "nothing moves until the night begins" {
  tab = open_tab("/")
  press_bay(tab, 2)
  tab.press("left")
  wait(5s)
  tab.click("Begin the night")
  expect tab.texts(role(:timer)) == ["12:00 am"]
  wait(5s)
  expect tab.texts(role(:timer)) == ["12:10 am"] and bay_of(tab, ".figure") == 6
}

test "giving up halfway through an errand leaves nothing of it for the next night" {
  tab = begin()
  for name in ["down", "left", "left", "down"] { tab.press(name) }
  tab.click("Pause")
  tab.click("Give up the night")
  tab.click("Begin the night")
  expect remark(tab) == "Pick up a pot. Click it, or press ↓."
  wait(2s)
  expect bay_of(tab, ".figure") == 6 and tab.is_visible("Pick up the copper pot")
}

test "the rain stops for the birds, and another night starts afresh" {
  set_time_limit(120s)
  tab = begin()
  tab.press("down")
  sleep_until_morning(tab)
  expect Speaker.set_rain.calls.last()?.args.gain == 0.0 and not heard(:bird).is_empty()
  tab.click("Another night")
  enter(tab, "Begin the night")
  wait(1s)
  expect tab.texts(role(:timer)) == ["12:00 am"] and ledger(tab) == "0 0 0 0 0"
  expect tab.is_visible("Pick up the copper pot") and tab.count(css(".puddle")) == 0
}
