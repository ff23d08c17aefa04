// What's in view during the night, and what covers what, on screens of every shape.
import test_tabs { BrowserTab, css, wait }
import ./playing { Ear, Screen, begin_on, expect_apart, rush }
import ./speaker { Speaker }

with test_tabs, Speaker = Ear {}

fn expect_in_view(tab: BrowserTab, screen: Screen, selector: Str) {
  for box in tab.bounding_boxes(css(selector)) {
    expect -0.5 <= box.x and box.x + box.width <= F64(screen.width) + 0.5
    expect -0.5 <= box.y and box.y + box.height <= F64(screen.height) + 0.5
  }
}

test "on a phone held sideways, the night begins with all that it's played with in view" {
  set_time_limit(120s)
  (width, height) = each((667, 331), (640, 304), (568, 320), (844, 340))
  screen = Screen { width, height }
  expect_in_view(begin_on(screen), screen, "[role=timer], header button, .attic, .errands button")
}

test "on any sideways screen it all fits, with the longest label and two reasons" {
  set_time_limit(120s)
  tab = begin_on(Screen { width: 844, height: 340 })
  rush(tab, "down left up p")
  wait(400ms)
  expect tab.is_visible("Swap for the clay crock")
    and tab.has_text(css(".controls > p"), "one. Pick")
  for width in [540, 568, 640, 719, 720, 844, 932] {
    for height in [280, 320, 375, 430] {
      tab.resize(width, height)
      expect_in_view(tab, Screen { width, height }, "main, header > *, .attic")
      expect_apart(tab, ".stage, .controls > p, .errands button, .ledger :is(dt, dd)", "main")
      expect not tab.overflows_horizontally(css(".ledger :is(dt, dd), .errands button"))
      for place in 1..=4 {
        button = ".errands button:nth-child({place})"
        expect_apart(tab, "{button} span", button)
      }
    }
  }
}
