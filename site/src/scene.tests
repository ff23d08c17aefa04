// How much of the attic can be seen in the night.
import test_tabs { css, wait }
import ./helpers { Ear, bay_of, begin, press_bay }
import ./speaker { Speaker }

with test_tabs, Speaker = Ear {}

test "lightning lifts the darkness for a moment when the roof cracks" {
  tab = begin()
  wait(800ms)
  expect tab.attribute(css(".darkness"), "fill-opacity") != "1"
  wait(1s)
  expect tab.attribute(css(".darkness"), "fill-opacity") == "1"
}

test "a phone's picture follows the candle, and a strip shows the sounds that it crops" {
  tab = begin()
  tab.resize(360, 740)
  tab.click("Show sounds")
  press_bay(tab, 8, by: :finger)
  wait(1s)
  expect bay_of(tab, ".figure") == 8
  for _ in 0..4 { tab.press("right") }
  wait(2100ms)
  figure = tab.bounding_box(css(".figure"))
  expect 0.0 < figure.x and figure.x + figure.width < 360.0
  expect bay_of(tab, ".overview .echo") == bay_of(tab, ".hole")
  expect not tab.overflows_horizontally(css("html"))
}
