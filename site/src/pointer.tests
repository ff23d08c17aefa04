// What a click or a tap on the picture of the attic asks for.
import test_tabs { BrowserTab, css, wait }
import ./helpers {
  Ear, Screen, at_floor, at_wall, at_window, bay_of, bay_x, begin, catch_first_leak, in_bay, middle,
  phone, picture, pot_to_first_leak, press_bay, press_point, press_window, remark, rush, state,
  wait_until,
}
import ./speaker { Speaker }

with test_tabs, Speaker = Ear {}

test "a click sends the candle to that bay, at a walk" {
  tab = begin()
  press_bay(tab, 1)
  wait(600ms)
  expect 1 < bay_of(tab, ".figure") < 6
  wait(1s)
  expect bay_of(tab, ".figure") == 1
  light = tab.attribute(css("#candlelight"), "gradientTransform") else ""
  expect light.starts_with("translate(200 ")
}

test "a click on a vessel fetches it, and a click at your feet sets it down" {
  tab = begin()
  press_bay(tab, 8, y: at_floor)
  wait(700ms)
  expect tab.is_visible("Set down the tin pail")
  press_bay(tab, 10, y: at_floor)
  wait(700ms)
  expect tab.is_visible("Set down the tin pail")
  press_bay(tab, 10, y: at_floor)
  expect bay_of(tab, ".standing-pail") == 10
}

test "a click on a lit hole patches it, and a click on the window pours" {
  tab = begin()
  leak = catch_first_leak(tab)
  wait(1400ms)
  tab.press("down")
  press_bay(tab, leak, y: 60.0 + 60.0 * F64((leak - 6).abs()))
  expect bay_of(tab, ".patch") == leak
  press_bay(tab, 6, y: at_window)
  wait(1500ms)
  expect remark(tab) == "You pour 2 drops out of the window."
  expect tab.is_visible("Patch (1 left)")
}

test "a click on a vessel in the dark only walks there" {
  tab = begin()
  press_bay(tab, 0)
  wait(2s)
  press_bay(tab, 8, y: at_floor)
  wait(2500ms)
  expect tab.is_visible("Pick up the tin pail")
}

test "a right click does nothing, and a click on a dark hole or with nothing to pour only walks" {
  set_time_limit(120s)
  tab = begin(number: "1")
  wait_until(tab, "12:10")
  before = state(tab)
  tab.point_at(picture(), bay_x(8), at_floor)
  tab.right_click(picture())
  expect state(tab) == before
  press_window(tab, middle(tab.bounding_box(in_bay(".hole", 11))))
  wait(1500ms)
  expect bay_of(tab, ".figure") == 11 and tab.count(css(".patch")) == 0
  press_bay(tab, 6, y: at_window)
  for _ in 0..15 {
    expect remark(tab) == "Pick up a pot. Click it, or press ↓."
    wait(100ms)
  }

  expect bay_of(tab, ".figure") == 6
}

test "a click on your slippers sets a vessel down, and doesn't walk you back a bay" {
  tab = begin()
  tab.press("down")
  press_bay(tab, 11)
  wait(2s)
  press_point(tab, picture(), (bay_x(11) - 48.0, 610.0))
  wait(1s)
  expect bay_of(tab, ".figure") == 11 and bay_of(tab, ".standing-pot") == 11
}

test "a click on any part of the figure sets a vessel down there, whichever way it faces" {
  set_time_limit(120s)
  tab = begin()
  tab.press("down")
  for bay in [11, 1] {
    press_bay(tab, bay)
    wait(3s)
    for part in [".slipper.back", ".stripes", ".face", ".flame", ".wall"] {
      press_window(tab, middle(tab.bounding_box(css(".figure {part}"))))
      expect bay_of(tab, ".standing-pot") == bay
      press_window(tab, middle(tab.bounding_box(css(".standing-pot .wall"))))
      expect tab.is_visible("Set down the copper pot")
    }
  }
}

test "a vessel that stands in front of the figure can still be clicked" {
  tab = begin()
  tab.press("down")
  press_window(tab, middle(tab.bounding_box(css(".standing-crock .wall")), across: 0.9))
  wait(500ms)
  expect bay_of(tab, ".standing-pot") == 5 and tab.count(css(".figure .crock")) == 1
}

// The points are the picture's own.
fn swipe(tab: BrowserTab, from: (F64, F64), to: (F64, F64)) {
  tab.finger_down(picture(), from.0, from.1)
  tab.finger_move(picture(), to.0, to.1)
  tab.finger_up()
}

test "a swipe doesn't set down the pot, and a tap does" {
  set_time_limit(120s)
  (width, height) = each((667, 331), (640, 304), (568, 320), (844, 340))
  tab = begin(number: "1", screen: Screen { width, height })
  tab.tap("Pick up the copper pot")
  for y in [600.0, 80.0] {
    swipe(tab, (bay_x(6), 340.0), (bay_x(6), y))
    wait(500ms)
    expect tab.count(css(".figure .pot")) == 1 and bay_of(tab, ".figure") == 6
  }

  press_bay(tab, 6, y: at_floor, by: :finger)
  expect bay_of(tab, ".standing-pot") == 6
  expect remark(tab) == "You set down the copper pot."
}

test "a swipe across the attic leaves the presses waiting" {
  tab = begin(number: "1", screen: phone)
  rush(tab, pot_to_first_leak)
  wait(300ms)
  swipe(tab, (bay_x(8) + 40.0, at_wall), (bay_x(5), at_wall))
  wait(2s)
  expect tab.count(css(".standing-pot")) == 1 and bay_of(tab, ".standing-pot") == 11
}

type Gesture = swipe_up | swipe_across | there_and_back | pinch | two_fingers | interrupted

fn perform(tab: BrowserTab, gesture: Gesture, x: F64, y: F64) {
  target = picture()
  tab.finger_down(target, x, y)
  match gesture {
    :swipe_up => tab.finger_move(target, x, y - 100.0)
    :swipe_across => tab.finger_move(target, x + 40.0, y)
    :there_and_back => {
      for to in [x - 80.0, x] { tab.finger_move(target, to, y) }
    }
    :pinch | :two_fingers => {
      tab.finger_down(target, x + 60.0, y - 40.0, finger: 2)
      if gesture == :pinch { tab.finger_move(target, x + 140.0, y - 90.0, finger: 2) }
      tab.finger_up(finger: 2)
    }
    :interrupted => {
      tab.cancel_touch()
      return
    }
  }

  tab.finger_up()
}

test "only a tap asks for anything, wherever the finger lands and whatever is waiting" {
  set_time_limit(120s)
  tab = begin(number: "1", screen: phone)
  rush(tab, each("down", "down right right down left up"))
  before = state(tab)

  // These are your own spot, a vessel, the window and a bare wall.
  for (bay, y) in [(6, at_floor), (5, at_floor), (6, at_window), (4, at_wall)] {
    for gesture in Gesture.all {
      perform(tab, gesture, bay_x(bay), y)
      expect state(tab) == before
    }
  }

  press_bay(tab, 4, by: :finger)
  wait(1s)
  expect bay_of(tab, ".figure") == 4 and tab.count(css(".figure .pot")) == 1
}

test "a tap is for what the finger landed on, though it wobbles and the picture slides" {
  tab = begin(number: "1", screen: phone)
  rush(tab, "right right right")
  tab.finger_down(picture(), bay_x(5), at_floor)
  tab.finger_move(picture(), bay_x(5) + 6.0, at_floor + 4.0)
  wait(400ms)
  tab.finger_up()
  wait(2s)
  expect bay_of(tab, ".figure") == 5 and tab.count(css(".figure .crock")) == 1
}
