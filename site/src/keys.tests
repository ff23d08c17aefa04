// What a key asks for, whether it's pressed or held.
import test_tabs { css, wait }
import ./helpers { Ear, bay_of, begin, press_bay, rush, stands_holding, waiting }
import ./speaker { Speaker }

with test_tabs, Speaker = Ear {}

test "each press of an arrow is one bay, as far as the wall" {
  tab = begin()
  for _ in 0..2 { tab.press("left") }
  wait(1s)
  expect bay_of(tab, ".figure") == 4
  for _ in 0..20 { tab.press("right") }
  wait(4s)
  expect bay_of(tab, ".figure") == 12
}

test "the other arrow turns a long walk round at once" {
  tab = begin()
  press_bay(tab, 12)
  wait(700ms)
  tab.press("left")
  wait(2s)
  expect bay_of(tab, ".figure") == 8
}

test "a held arrow stops walking soon after it's let go" {
  set_time_limit(120s)
  tab = begin()
  tab.key_down("right")
  for _ in 0..20 {
    tab.key_repeat("right")
    wait(30ms)
  }

  tab.key_up("right")
  wait(2s)
  expect bay_of(tab, ".figure") == 9
}

test "holding the key picks a vessel up just once" {
  tab = begin()
  tab.key_down("down")
  tab.key_repeat("down")
  tab.key_up("down")
  expect tab.is_visible("Set down the copper pot")
}

test "a key that's held on a button waits once" {
  tab = begin()
  tab.press("right")
  tab.focus("Patch (2 left)")
  for name in ["enter", "space"] {
    tab.key_down(name)
    for _ in 0..3 { tab.key_repeat(name) }
    tab.key_up(name)
  }

  expect waiting(tab) == ["↑ patch/pry", "↑ patch/pry"]
}

test "a held key waits once, and its repeats neither wait nor call anything off" {
  (name, bay, is_holding) = each(("left", 7, true), ("right", 9, true), ("down", 8, false))
  tab = begin()
  rush(tab, "right right down")
  tab.key_down(name)

  // The last of these comes as the walk is about to end.
  while tab.count(css(".standing-pail")) == 1 and tab.count(css(".walking")) == 1 {
    tab.key_repeat(name)
    wait(100ms)
  }

  tab.key_up(name)
  wait(3s)
  expect bay_of(tab, ".figure") == bay and stands_holding(tab, bay, "pail") == is_holding
}

test "a held key does just what one press does, whichever button has the focus" {
  set_time_limit(120s)
  name = each("escape", "enter", "space", "down", "up", "p", "t")
  tab = begin()
  for button in ["Pause", "Mute", "Show sounds", css(".errands button:first-child")] {
    for is_paused in [false, true] {
      tab.focus(button)
      if is_paused { tab.press("escape") }
      tab.key_down(name)
      pressed = tab.screen()
      for _ in 0..2 {
        tab.key_repeat(name)
        expect tab.screen() == pressed
      }

      tab.key_up(name)
      if tab.is_visible("Carry on") { tab.click("Carry on") }
    }
  }
}
