import test_tabs { css, wait }
import ./helpers {
  at_floor, at_window, bay_of, bay_x, begin, catch_first_leak, ledger, middle, no_hole, no_water,
  picture, press_bay, press_point, press_window, remark,
}

with test_tabs

test "a pot catches a leak, fills, and is poured out of the window" {
  tab = begin()
  leak = catch_first_leak(tab)
  expect bay_of(tab, ".standing-pot") == leak

  // By 9.5 seconds, the leak has played three bars of three drops.
  wait(6800ms)
  expect ledger(tab) == "9 0 9 0 0" and tab.count(css(".puddle")) == 0
  height = (tab.attribute(css(".pot .water"), "height") else "").to_float() else 0.0
  expect height.is_near(34.0 * 9.0 / 56.0, 0.01)

  tab.click("Pick up the copper pot")
  expect remark(tab) == "The copper pot is 16% full."
  tab.click("Pour it out")
  wait(1500ms)
  expect remark(tab) == "You pour 9 drops out of the window."
  expect bay_of(tab, ".figure") == 6 and ledger(tab) == "11 0 0 9 2"
}

test "a vessel can be swapped for another" {
  tab = begin()
  tab.press("down")
  tab.press("right")
  wait(400ms)
  tab.click("Swap for the jam jar")
  expect bay_of(tab, ".standing-pot") == 7 and tab.is_visible("Swap for the copper pot")
}

test "holding the key picks a vessel up just once" {
  tab = begin()
  tab.key_down("down")
  tab.key_repeat("down")
  tab.key_up("down")
  expect tab.is_visible("Set down the copper pot")
}

test "a click on a vessel fetches it, and a click at your feet sets it down" {
  tab = begin()
  press_bay(tab, 8, y: at_floor)
  wait(700ms)
  expect tab.is_visible("Set down the tin pail")
  press_bay(tab, 10, y: at_floor)
  wait(700ms)
  expect tab.is_visible("Set down the tin pail")
  press_bay(tab, 10, y: at_floor)
  expect bay_of(tab, ".standing-pail") == 10
}

test "a patch moves the leak down to the eaves, and prying it off brings it back" {
  tab = begin()
  wait(700ms)
  leak = bay_of(tab, ".hole")
  (eaves, side) = if leak < 6 { (0, "left") } else { (12, "right") }
  expect remark(tab) == "A slate gives way, to your {side}."
  press_bay(tab, leak)
  tab.click("Patch (2 left)")
  wait(3200ms)
  expect remark(tab) == "Patched. The water runs down the rafter to your {side}."
  expect bay_of(tab, ".patch") == leak and bay_of(tab, ".puddle") == eaves
  tab.click("Pry off the patch")
  wait(2s)
  expect tab.is_visible("Patch (2 left)") and tab.count(css(".puddle")) == 2
}

test "a mistake is explained, and then the advice comes back" {
  tab = begin()
  wait(1s)
  tab.press("p")
  expect remark(tab) == no_water
  tab.press("up")
  expect remark(tab) == "{no_water} {no_hole}"
  wait(4s)
  expect remark(tab) == "Pick up a pot. Click it, or press ↓."
}

test "a click on a lit hole patches it, and a click on the window pours" {
  tab = begin()
  leak = catch_first_leak(tab)
  wait(1400ms)
  tab.press("down")
  press_bay(tab, leak, y: 60.0 + 60.0 * F64((leak - 6).abs()))
  expect bay_of(tab, ".patch") == leak
  press_bay(tab, 6, y: at_window)
  wait(1500ms)
  expect remark(tab) == "You pour 2 drops out of the window."
  expect tab.is_visible("Patch (1 left)")
}

test "a click on a vessel in the dark only walks there" {
  tab = begin()
  press_bay(tab, 0)
  wait(2s)
  press_bay(tab, 8, y: at_floor)
  wait(2500ms)
  expect tab.is_visible("Pick up the tin pail")
}

test "a click on your slippers sets a vessel down, and doesn't walk you back a bay" {
  tab = begin()
  tab.press("down")
  press_bay(tab, 11)
  wait(2s)
  press_point(tab, picture(), (bay_x(11) - 48.0, 610.0))
  wait(1s)
  expect bay_of(tab, ".figure") == 11 and bay_of(tab, ".standing-pot") == 11
}

test "a click on any part of the figure sets a vessel down there, whichever way it faces" {
  set_time_limit(120s)
  tab = begin()
  tab.press("down")
  for bay in [11, 1] {
    press_bay(tab, bay)
    wait(3s)
    for part in [".slipper.back", ".stripes", ".face", ".flame", ".wall"] {
      press_window(tab, middle(tab.bounding_box(css(".figure {part}"))))
      expect bay_of(tab, ".standing-pot") == bay
      press_window(tab, middle(tab.bounding_box(css(".standing-pot .wall"))))
      expect tab.is_visible("Set down the copper pot")
    }
  }
}

test "a vessel that stands in front of the figure can still be clicked" {
  tab = begin()
  tab.press("down")
  press_window(tab, middle(tab.bounding_box(css(".standing-crock .wall")), across: 0.9))
  wait(500ms)
  expect bay_of(tab, ".standing-pot") == 5 and tab.count(css(".figure .crock")) == 1
}
