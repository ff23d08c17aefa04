// A double click on something that goes away at the first click. Every night is shower 1.
import test_tabs { css, wait }
import ./playing { Ear, Screen, bay_of, begin_on, expect_morning, middle, press_at, rush, stains }
import ./speaker { Speaker }

with test_tabs, Speaker = Ear {}

const desktop = Screen { width: 1920, height: 1080, is_touch: false }
const tablet = Screen { width: 768, height: 1024 }

test "a double click or tap on Carry on keeps the waiting presses" {
  set_time_limit(120s)
  screen = each(desktop, tablet)
  tab = begin_on(screen)
  rush(tab, "down right right right right right down escape")
  spot = middle(tab.bounding_box("Carry on"))
  press_at(tab, screen, spot)
  wait(150ms)
  press_at(tab, screen, spot)
  wait(2s)
  expect tab.count(css(".standing-pot")) == 1 and bay_of(tab, ".standing-pot") == 11
  tab.set_frame_rate(4)
  expect_morning(tab, 13, "701 0 96 0 605")
  expect stains(tab) == [(2, "133"), (3, "160"), (7, "140"), (11, "172")]
}
