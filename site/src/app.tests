import test_tabs { css, open_tab, role, wait }
import ./helpers { bay_of, begin, ledger, press_bay }

with test_tabs

test "nothing moves until the night begins" {
  tab = open_tab("/")
  press_bay(tab, 2)
  tab.press("left")
  wait(5s)
  tab.click("Begin the night")
  expect tab.texts(role(:timer)) == ["12:00 am"]
  wait(5s)
  expect tab.texts(role(:timer)) == ["12:10 am"] and bay_of(tab, ".figure") == 6
}

test "a click sends the candle to that bay, at a walk" {
  tab = begin()
  press_bay(tab, 1)
  wait(600ms)
  expect 1 < bay_of(tab, ".figure") < 6
  wait(1s)
  expect bay_of(tab, ".figure") == 1
  light = tab.attribute(css("#candlelight"), "gradientTransform") else ""
  expect light.starts_with("translate(200 ")
}

test "each press of an arrow is one bay, as far as the wall" {
  tab = begin()
  for _ in 0..2 { tab.press("left") }
  wait(1s)
  expect bay_of(tab, ".figure") == 4
  for _ in 0..20 { tab.press("right") }
  wait(4s)
  expect bay_of(tab, ".figure") == 12
}

test "a held arrow stops walking soon after it's let go" {
  set_time_limit(120s)
  tab = begin()
  tab.key_down("right")
  for _ in 0..20 {
    tab.key_repeat("right")
    wait(30ms)
  }

  tab.key_up("right")
  wait(2s)
  expect bay_of(tab, ".figure") == 9
}

// The first leak lets drops in at 2.4, 3.3, 4.2 and 4.8 seconds, and each lands 0.45 later.
test "a leak that's left alone makes a puddle below it, and every drop is in the ledger" {
  tab = begin()
  expect ledger(tab) == "0 0 0 0 0" and tab.count(css(".hole, .puddle")) == 0
  wait(5100ms)
  expect tab.texts(css(".ledger div"))
    == ["drops of rain 4", "on the roof 1", "in vessels 0", "poured away 0", "on the floor 3"]
  leak = bay_of(tab, ".hole")
  expect bay_of(tab, ".puddle") == leak and bay_of(tab, ".drop") == leak
}

test "a page that stalls slows the night down, and doesn't flood the attic" {
  tab = begin()
  tab.set_frame_rate(1)
  wait(13s)
  expect ledger(tab) == "1 0 0 0 1"
}

test "lightning lifts the darkness for a moment when the roof cracks" {
  tab = begin()
  wait(800ms)
  expect tab.attribute(css(".darkness"), "fill-opacity") != "1"
  wait(1s)
  expect tab.attribute(css(".darkness"), "fill-opacity") == "1"
}

test "the other arrow turns a long walk round at once" {
  tab = begin()
  press_bay(tab, 12)
  wait(700ms)
  tab.press("left")
  wait(2s)
  expect bay_of(tab, ".figure") == 8
}

test "a phone's picture follows the candle, and a strip shows the sounds that it crops" {
  tab = begin()
  tab.resize(360, 740)
  tab.click("Show sounds")
  press_bay(tab, 8, by: :finger)
  wait(1s)
  expect bay_of(tab, ".figure") == 8
  for _ in 0..4 { tab.press("right") }
  wait(2100ms)
  figure = tab.bounding_box(css(".figure"))
  expect 0.0 < figure.x and figure.x + figure.width < 360.0
  expect bay_of(tab, ".overview .echo") == bay_of(tab, ".hole")
  expect not tab.overflows_horizontally(css("html"))
}

test "random clicks and keys break nothing" {
  set_time_limit(120s)
  begin().run_random_steps(40)
}
