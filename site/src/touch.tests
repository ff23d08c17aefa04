// Fingers on the picture of the attic. Every night is shower 1.
import test_tabs { BrowserTab, css, wait }
import ./helpers {
  Ear, Screen, at_floor, at_wall, at_window, bay_of, bay_x, begin, phone, picture, press_bay,
  remark, rush, state,
}
import ./speaker { Speaker }

with test_tabs, Speaker = Ear {}

// The points are the picture's own.
fn swipe(tab: BrowserTab, from: (F64, F64), to: (F64, F64)) {
  tab.finger_down(picture(), from.0, from.1)
  tab.finger_move(picture(), to.0, to.1)
  tab.finger_up()
}

test "a swipe doesn't set down the pot, and a tap does" {
  set_time_limit(120s)
  (width, height) = each((667, 331), (640, 304), (568, 320), (844, 340))
  tab = begin(number: "1", screen: Screen { width, height })
  tab.tap("Pick up the copper pot")
  for y in [600.0, 80.0] {
    swipe(tab, (bay_x(6), 340.0), (bay_x(6), y))
    wait(500ms)
    expect tab.count(css(".figure .pot")) == 1 and bay_of(tab, ".figure") == 6
  }

  press_bay(tab, 6, y: at_floor, by: :finger)
  expect bay_of(tab, ".standing-pot") == 6
  expect remark(tab) == "You set down the copper pot."
}

test "a swipe across the attic leaves the presses waiting" {
  tab = begin(number: "1", screen: phone)
  rush(tab, "down right right right right right down")
  wait(300ms)
  swipe(tab, (bay_x(8) + 40.0, at_wall), (bay_x(5), at_wall))
  wait(2s)
  expect tab.count(css(".standing-pot")) == 1 and bay_of(tab, ".standing-pot") == 11
}

type Gesture = swipe_up | swipe_across | there_and_back | pinch | two_fingers | interrupted

fn perform(tab: BrowserTab, gesture: Gesture, x: F64, y: F64) {
  target = picture()
  tab.finger_down(target, x, y)
  match gesture {
    :swipe_up => tab.finger_move(target, x, y - 100.0)
    :swipe_across => tab.finger_move(target, x + 40.0, y)
    :there_and_back => {
      for to in [x - 80.0, x] { tab.finger_move(target, to, y) }
    }
    :pinch | :two_fingers => {
      tab.finger_down(target, x + 60.0, y - 40.0, finger: 2)
      if gesture == :pinch { tab.finger_move(target, x + 140.0, y - 90.0, finger: 2) }
      tab.finger_up(finger: 2)
    }
    :interrupted => {
      tab.cancel_touch()
      return
    }
  }

  tab.finger_up()
}

test "only a tap asks for anything, wherever the finger lands and whatever is waiting" {
  set_time_limit(120s)
  tab = begin(number: "1", screen: phone)
  rush(tab, each("down", "down right right down left up"))
  before = state(tab)

  // These are your own spot, a vessel, the window and a bare wall.
  for (bay, y) in [(6, at_floor), (5, at_floor), (6, at_window), (4, at_wall)] {
    for gesture in Gesture.all {
      perform(tab, gesture, bay_x(bay), y)
      expect state(tab) == before
    }
  }

  press_bay(tab, 4, by: :finger)
  wait(1s)
  expect bay_of(tab, ".figure") == 4 and tab.count(css(".figure .pot")) == 1
}

test "a tap is for what the finger landed on, though it wobbles and the picture slides" {
  tab = begin(number: "1", screen: phone)
  rush(tab, "right right right")
  tab.finger_down(picture(), bay_x(5), at_floor)
  tab.finger_move(picture(), bay_x(5) + 6.0, at_floor + 4.0)
  wait(400ms)
  tab.finger_up()
  wait(2s)
  expect bay_of(tab, ".figure") == 5 and tab.count(css(".figure .crock")) == 1
}
