// What's in view during the night, and what covers what, on screens of every shape.
import test_tabs { BrowserTab, css, role, wait }
import ./playing { Ear, Screen, bay_of, begin_on, expect_apart, middle, press_at, rush }
import ./speaker { Speaker }

with test_tabs, Speaker = Ear {}

fn expect_in_view(tab: BrowserTab, screen: Screen, selector: Str) {
  for box in tab.bounding_boxes(css(selector)) {
    expect -0.5 <= box.x and box.x + box.width <= F64(screen.width) + 0.5
    expect -0.5 <= box.y and box.y + box.height <= F64(screen.height) + 0.5
  }
}

test "on a phone held sideways, the night begins with all that it's played with in view" {
  set_time_limit(120s)
  (width, height) = each((667, 331), (640, 304), (568, 320), (844, 340))
  screen = Screen { width, height }
  expect_in_view(begin_on(screen), screen, "[role=timer], header button, .attic, .errands button")
}

test "on any sideways screen it all fits, with the longest label and two reasons" {
  set_time_limit(120s)
  tab = begin_on(Screen { width: 844, height: 340 })
  rush(tab, "down left up p")
  wait(400ms)
  expect tab.is_visible("Swap for the clay crock")
    and tab.has_text(css(".controls > p"), "one. Pick")
  for width in [540, 568, 640, 719, 720, 844, 932] {
    for height in [280, 320, 375, 430] {
      tab.resize(width, height)
      expect_in_view(tab, Screen { width, height }, "main, header > *, .attic")
      expect_apart(tab, ".stage, .controls > p, .errands button, .ledger :is(dt, dd)", "main")
      expect not tab.overflows_horizontally(css(".ledger :is(dt, dd), .errands button"))
      for place in 1..=4 {
        button = ".errands button:nth-child({place})"
        expect_apart(tab, "{button} span", button)
      }
    }
  }
}

// Frames are slow in Chromium, so the night passes at the fewest that keep its time.
fn wait_until(tab: BrowserTab, time: Str) {
  tab.set_frame_rate(4)
  while tab.texts(role(:timer)) != ["{time} am"] { wait(2s) }
}

fn hole_in(bay: Int) -> Text { css(".hole[transform^='translate({120 + 80 * bay} ']") }

test "the strip of sounds covers neither hole beside you, and a tap on one patches it" {
  set_time_limit(240s)
  tab = begin_on(Screen { width: 390, height: 664 }, night: "The great gale")
  wait_until(tab, "3:30")
  tab.tap("Mute")
  for (width, height) in [(390, 664), (412, 785), (768, 1024)] {
    screen = Screen { width, height }
    tab.resize(width, height)
    expect_in_view(tab, screen, ".overview")
    strip = tab.bounding_box(css(".overview"))
    for bay in [3, 5] { expect not strip.overlaps(tab.bounding_box(hole_in(bay))) }
    press_at(tab, screen, middle(tab.bounding_box(hole_in(5))))
    wait(500ms)
    expect bay_of(tab, ".patch") == 5
    rush(tab, "up left")
    wait(500ms)
  }
}

test "a tap on the hole at the ridge patches it, and presses no button" {
  set_time_limit(240s)
  tab = begin_on(Screen { width: 390, height: 664 }, night: "A downpour", number: "2")
  rush(tab, "left left")
  wait_until(tab, "3:25")
  for (width, height) in [(390, 664), (375, 600), (375, 553), (360, 560)] {
    tab.resize(width, height)
    press_at(tab, Screen { width, height }, middle(tab.bounding_box(hole_in(9))))
    wait(750ms)
    expect tab.attribute("Show sounds", "aria-pressed") == "false" and bay_of(tab, ".figure") == 9
    expect tab.texts(role(:status)) == ["Patched. The water runs down the rafter to your right."]
    rush(tab, "up left left")
    wait(750ms)
  }
}
