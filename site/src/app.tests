import test_tabs { css, open_tab, role, wait }
import ./helpers { bay_of, begin, ledger, press_bay }

with test_tabs

test "nothing moves until the night begins" {
  tab = open_tab("/")
  press_bay(tab, 2)
  tab.press("left")
  wait(5s)
  tab.click("Begin the night")
  expect tab.texts(role(:timer)) == ["12:00 am"]
  wait(5s)
  expect tab.texts(role(:timer)) == ["12:10 am"] and bay_of(tab, ".figure") == 6
}

// The first leak lets drops in at 2.4, 3.3, 4.2 and 4.8 seconds, and each lands 0.45 later.
test "a leak that's left alone makes a puddle below it, and every drop is in the ledger" {
  tab = begin()
  expect ledger(tab) == "0 0 0 0 0" and tab.count(css(".hole, .puddle")) == 0
  wait(5100ms)
  expect tab.texts(css(".ledger div"))
    == ["drops of rain 4", "on the roof 1", "in vessels 0", "poured away 0", "on the floor 3"]
  leak = bay_of(tab, ".hole")
  expect bay_of(tab, ".puddle") == leak and bay_of(tab, ".drop") == leak
}

test "a page that stalls slows the night down, and doesn't flood the attic" {
  tab = begin()
  tab.set_frame_rate(1)
  wait(13s)
  expect ledger(tab) == "1 0 0 0 1"
}

test "lightning lifts the darkness for a moment when the roof cracks" {
  tab = begin()
  wait(800ms)
  expect tab.attribute(css(".darkness"), "fill-opacity") != "1"
  wait(1s)
  expect tab.attribute(css(".darkness"), "fill-opacity") == "1"
}

test "a phone's picture follows the candle, and a strip shows the sounds that it crops" {
  tab = begin()
  tab.resize(360, 740)
  tab.click("Show sounds")
  press_bay(tab, 8, by: :finger)
  wait(1s)
  expect bay_of(tab, ".figure") == 8
  for _ in 0..4 { tab.press("right") }
  wait(2100ms)
  figure = tab.bounding_box(css(".figure"))
  expect 0.0 < figure.x and figure.x + figure.width < 360.0
  expect bay_of(tab, ".overview .echo") == bay_of(tab, ".hole")
  expect not tab.overflows_horizontally(css("html"))
}

test "random clicks and keys break nothing" {
  set_time_limit(120s)
  begin().run_random_steps(40)
}
