// A double click on something that goes away at the first click. Every night is shower 1.
import test_tabs { BrowserTab, css, role, wait }
import ./helpers {
  Ear, Screen, bay_of, bay_under, begin, choose_night, expect_morning, middle, phone, picture,
  picture_width, pot_to_first_leak, press_bay, press_window, rush, stains, state,
}
import ./speaker { Speaker }

with test_tabs, Speaker = Ear {}

const desktop = Screen { width: 1920, height: 1080, pointer: :mouse }
const tablet = Screen { width: 768, height: 1024 }

test "a double click or tap on Carry on keeps the waiting presses" {
  set_time_limit(480s)
  screen = each(desktop, tablet)
  tab = begin(number: "1", screen: screen)
  rush(tab, "{pot_to_first_leak} escape")
  spot = middle(tab.bounding_box("Carry on"))
  press_window(tab, spot, by: screen.pointer)
  wait(150ms)
  press_window(tab, spot, by: screen.pointer)
  wait(2s)
  expect tab.count(css(".standing-pot")) == 1 and bay_of(tab, ".standing-pot") == 11
  tab.set_frame_rate(4)
  expect_morning(tab, 13, "701 0 96 0 605")
  expect stains(tab) == [(2, "133"), (3, "160"), (7, "140"), (11, "172")]
}

// A hand never comes down twice on quite the same point.
fn expect_second_to_do_nothing(tab: BrowserTab, screen: Screen, spot: (F64, F64)) {
  press_window(tab, spot, by: screen.pointer)
  expect tab.count(role(:timer)) == 1 and tab.count(role(:dialog)) == 0
  wait(450ms)
  before = state(tab)
  press_window(tab, (spot.0 + 9.0, spot.1 - 9.0), by: screen.pointer)
  expect state(tab) == before
}

test "however the night is begun or carried on, a second click there does nothing" {
  set_time_limit(240s)
  screen = each(
    desktop,
    tablet,
    Screen { width: 1280, height: 800, pointer: :mouse },
    phone,
    Screen { width: 667, height: 331 },
  )
  tab = choose_night(number: "1", screen: screen)
  for across in [0.1, 0.5, 0.9] {
    tab.focus("Begin the night")
    start = tab.bounding_box("Begin the night")
    expect_second_to_do_nothing(tab, screen, middle(start, across: across))
    for is_outside in [false, true] {
      rush(tab, "right right right right down left left left left up escape")
      (button, sheet) = (tab.bounding_box("Carry on"), tab.bounding_box(role(:dialog)))
      spot = if is_outside {
        (sheet.x / 2.0, sheet.y + sheet.height * across)
      } else {
        middle(button, across: across)
      }

      expect_second_to_do_nothing(tab, screen, spot)
    }

    tab.press("escape")
    tab.click("Give up the night")
    wait(1s)
  }
}

test "a second tap does nothing, even if the finger lifts after the half second" {
  tab = choose_night(number: "1", screen: phone)
  (x, y) = middle(tab.bounding_box("Begin the night"))
  press_window(tab, (x, y), by: :finger)
  wait(450ms)
  tab.finger_down(css("main"), x, y)
  wait(300ms)
  before = state(tab)
  tab.finger_up()
  expect state(tab) == before
  press_window(tab, (x, y), by: :finger)
  expect state(tab) != before
}

test "after Carry on, keys and clicks elsewhere work at once, and that spot in a second" {
  set_time_limit(120s)
  screen = each(desktop, tablet)
  tab = begin(number: "1", screen: screen)
  tab.press("escape")
  spot = middle(tab.bounding_box("Carry on"))
  for _ in 0..2 { press_window(tab, spot, by: screen.pointer) }
  tab.press("down")
  expect tab.is_visible("Set down the copper pot")
  press_bay(tab, 5)
  wait(1s)
  expect bay_of(tab, ".figure") == 5
  frame = tab.bounding_box(picture())
  bay = bay_under((spot.0 - frame.x) / frame.width * picture_width)
  press_window(tab, spot, by: screen.pointer)
  wait(2s)
  expect bay > 5 and bay_of(tab, ".figure") == bay
}
