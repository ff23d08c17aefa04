// A double click on something that goes away at the first click. Every night is shower 1.
import test_tabs { BrowserTab, css, role, wait }
import ./helpers {
  Ear, Screen, bay_of, begin, choose_night, click_bay, expect_morning, middle, phone, press_at,
  rush, stains, state,
}
import ./speaker { Speaker }

with test_tabs, Speaker = Ear {}

const desktop = Screen { width: 1920, height: 1080, is_touch: false }
const tablet = Screen { width: 768, height: 1024 }

test "a double click or tap on Carry on keeps the waiting presses" {
  set_time_limit(480s)
  screen = each(desktop, tablet)
  tab = begin(number: "1", screen: screen)
  rush(tab, "down right right right right right down escape")
  spot = middle(tab.bounding_box("Carry on"))
  press_at(tab, screen, spot)
  wait(150ms)
  press_at(tab, screen, spot)
  wait(2s)
  expect tab.count(css(".standing-pot")) == 1 and bay_of(tab, ".standing-pot") == 11
  tab.set_frame_rate(4)
  expect_morning(tab, 13, "701 0 96 0 605")
  expect stains(tab) == [(2, "133"), (3, "160"), (7, "140"), (11, "172")]
}

// A hand never comes down twice on quite the same point.
fn expect_second_to_do_nothing(tab: BrowserTab, screen: Screen, spot: (F64, F64)) {
  press_at(tab, screen, spot)
  expect tab.count(role(:timer)) == 1 and tab.count(role(:dialog)) == 0
  wait(450ms)
  before = state(tab)
  press_at(tab, screen, (spot.0 + 9.0, spot.1 - 9.0))
  expect state(tab) == before
}

test "however the night is begun or carried on, a second click there does nothing" {
  set_time_limit(240s)
  screen = each(
    desktop,
    tablet,
    Screen { width: 1280, height: 800, is_touch: false },
    phone,
    Screen { width: 667, height: 331 },
  )
  tab = choose_night(number: "1", screen: screen)
  for across in [0.1, 0.5, 0.9] {
    tab.focus("Begin the night")
    start = tab.bounding_box("Begin the night")
    expect_second_to_do_nothing(tab, screen, (start.x + start.width * across, middle(start).1))
    for is_outside in [false, true] {
      rush(tab, "right right right right down left left left left up escape")
      (button, sheet) = (tab.bounding_box("Carry on"), tab.bounding_box(role(:dialog)))
      spot = if is_outside {
        (sheet.x / 2.0, sheet.y + sheet.height * across)
      } else {
        (button.x + button.width * across, middle(button).1)
      }

      expect_second_to_do_nothing(tab, screen, spot)
    }

    tab.press("escape")
    tab.click("Give up the night")
    wait(1s)
  }
}

test "a second tap does nothing, even if the finger lifts after the half second" {
  tab = choose_night(number: "1", screen: phone)
  (x, y) = middle(tab.bounding_box("Begin the night"))
  press_at(tab, phone, (x, y))
  wait(450ms)
  tab.finger_down(css("main"), x, y)
  wait(300ms)
  before = state(tab)
  tab.finger_up()
  expect state(tab) == before
  press_at(tab, phone, (x, y))
  expect state(tab) != before
}

test "after Carry on, keys and clicks elsewhere work at once, and that spot in a second" {
  set_time_limit(120s)
  screen = each(desktop, tablet)
  tab = begin(number: "1", screen: screen)
  tab.press("escape")
  spot = middle(tab.bounding_box("Carry on"))
  for _ in 0..2 { press_at(tab, screen, spot) }
  tab.press("down")
  expect tab.is_visible("Set down the copper pot")
  click_bay(tab, 5)
  wait(1s)
  expect bay_of(tab, ".figure") == 5
  picture = tab.bounding_box(css(".attic"))
  bay = (((spot.0 - picture.x) / picture.width * 1200.0 - 120.0) / 80.0).round().to_int_clamped()
  press_at(tab, screen, spot)
  wait(2s)
  expect bay > 5 and bay_of(tab, ".figure") == bay
}
