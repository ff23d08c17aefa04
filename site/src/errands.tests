// Lifting, setting down, pouring and patching, on the page. tipping.tests has the other errand.
import test_tabs { css, wait }
import ./helpers { bay_of, begin, catch_first_leak, ledger, press_bay, remark, rush, wait_until }

with test_tabs

test "a pot catches a leak, fills, and is poured out of the window" {
  tab = begin()
  leak = catch_first_leak(tab)
  expect bay_of(tab, ".standing-pot") == leak

  // By 9.5 seconds, the leak has played three bars of three drops.
  wait(6800ms)
  expect ledger(tab) == "9 0 9 0 0" and tab.count(css(".puddle")) == 0
  height = (tab.attribute(css(".pot .water"), "height") else "").to_float() else 0.0
  expect height.is_near(34.0 * 9.0 / 56.0, 0.01)

  tab.click("Pick up the copper pot")
  expect remark(tab) == "The copper pot is 16% full."
  tab.click("Pour it out")
  wait(1500ms)
  expect remark(tab) == "You pour 9 drops out of the window."
  expect bay_of(tab, ".figure") == 6 and ledger(tab) == "11 0 0 9 2"
}

test "a vessel can be swapped for another" {
  tab = begin()
  tab.press("down")
  tab.press("right")
  wait(400ms)
  tab.click("Swap for the jam jar")
  expect bay_of(tab, ".standing-pot") == 7 and tab.is_visible("Swap for the copper pot")
}

test "a patch moves the leak down to the eaves, and prying it off brings it back" {
  tab = begin()
  wait(700ms)
  leak = bay_of(tab, ".hole")
  (eaves, side) = if leak < 6 { (0, "left") } else { (12, "right") }
  expect remark(tab) == "A slate gives way, to your {side}."
  press_bay(tab, leak)
  tab.click("Patch (2 left)")
  wait(3200ms)
  expect remark(tab) == "Patched. The water runs down the rafter to your {side}."
  expect bay_of(tab, ".patch") == leak and bay_of(tab, ".puddle") == eaves
  tab.click("Pry off the patch")
  wait(2s)
  expect tab.is_visible("Patch (2 left)") and tab.count(css(".puddle")) == 2
}

test "there's nothing to pick up in a bare bay, and no patching the eaves" {
  tab = begin(number: "1")
  wait_until(tab, "12:10")
  rush(tab, "left left left down")
  wait(1s)
  expect remark(tab) == "There’s nothing here to pick up."
  wait(3s)
  rush(tab, "left left left up")
  wait(1s)
  expect remark(tab) == "Water can run no lower than this, so it can’t be patched. Catch it here."
}

test "the patches run out, and prying one off gives it back" {
  set_time_limit(120s)
  tab = begin(number: "1", frame_rate: 4)
  wait_until(tab, "2:00")
  rush(tab, "right ".repeat(5) + "up" + " left left left left up".repeat(2))
  wait(4s)
  expect bay_of(tab, ".figure") == 3 and tab.is_visible("Patch (0 left)")
  expect remark(tab) == "You’re out of patches, but you can pry one off and use it again."
  wait(4s)
  rush(tab, "right right right right up")
  wait(1500ms)
  expect bay_of(tab, ".figure") == 7 and tab.is_visible("Patch (1 left)")
  expect remark(tab) == "You have the patch back, and the hole is open again."
}
