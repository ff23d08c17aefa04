// What's in view during the night, and what covers what, on screens of every shape.
import test_tabs { BrowserTab, css }
import ./playing { Ear, Screen, begin_on }
import ./speaker { Speaker }

with test_tabs, Speaker = Ear {}

fn expect_in_view(tab: BrowserTab, screen: Screen, selector: Str) {
  for box in tab.bounding_boxes(css(selector)) {
    expect -0.5 <= box.x and box.x + box.width <= F64(screen.width) + 0.5
    expect -0.5 <= box.y and box.y + box.height <= F64(screen.height) + 0.5
  }
}

test "on a phone held sideways, the night begins with all that it's played with in view" {
  set_time_limit(120s)
  (width, height) = each((667, 331), (640, 304), (568, 320), (844, 340))
  screen = Screen { width, height }
  expect_in_view(begin_on(screen), screen, "[role=timer], header button, .attic, .errands button")
}
