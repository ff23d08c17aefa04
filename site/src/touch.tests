// Fingers on the picture of the attic. Every night is shower 1.
import test_tabs { BrowserTab, css, role, wait }
import ./playing { Ear, Screen, bay_of, begin_on, rush }
import ./speaker { Speaker }

with test_tabs, Speaker = Ear {}

const picture = ".attic"
const phone = Screen { width: 390, height: 664 }

// The points are the picture's own.
fn swipe(tab: BrowserTab, from: (F64, F64), to: (F64, F64)) {
  tab.finger_down(css(picture), from.0, from.1)
  tab.finger_move(css(picture), to.0, to.1)
  tab.finger_up()
}

fn tap(tab: BrowserTab, x: F64, y: F64) {
  tab.finger_down(css(picture), x, y)
  tab.finger_up()
}

test "a swipe doesn't set down the pot, and a tap does" {
  set_time_limit(120s)
  (width, height) = each((667, 331), (640, 304), (568, 320), (844, 340))
  tab = begin_on(Screen { width, height })
  tab.tap("Pick up the copper pot")
  for y in [600.0, 80.0] {
    swipe(tab, (600.0, 340.0), (600.0, y))
    wait(500ms)
    expect tab.count(css(".figure .pot")) == 1 and bay_of(tab, ".figure") == 6
  }

  tap(tab, 600.0, 600.0)
  expect bay_of(tab, ".standing-pot") == 6
  expect tab.texts(role(:status)) == ["You set down the copper pot."]
}

test "a swipe across the attic leaves the presses waiting" {
  tab = begin_on(phone)
  rush(tab, "down right right right right right down")
  wait(300ms)
  swipe(tab, (800.0, 480.0), (520.0, 480.0))
  wait(2s)
  expect tab.count(css(".standing-pot")) == 1 and bay_of(tab, ".standing-pot") == 11
}
