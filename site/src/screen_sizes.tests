// What's in view during the night, and what covers what, on screens of every shape.
import test_tabs { BoundingBox, BrowserTab, css, open_tab, role, wait }
import ./diary { Diary }
import ./helpers {
  Ear, Pointer, Screen, bay_of, begin, expect_apart, in_bay, middle, no_hole, phone, press_window,
  remark, rush, wait_until,
}
import ./layout
import ./night_code
import ./roof { bay_count }
import ./speaker { Speaker }
import ./weather { Weather }

with test_tabs, Speaker = Ear {}

fn expect_in_view(tab: BrowserTab, screen: Screen, selector: Str) {
  for box in tab.bounding_boxes(css(selector)) {
    expect -0.5 <= box.x and box.x + box.width <= F64(screen.width) + 0.5
    expect -0.5 <= box.y and box.y + box.height <= F64(screen.height) + 0.5
  }
}

test "on a phone held sideways, the night begins with all that it's played with in view" {
  set_time_limit(120s)
  (width, height) = each((667, 331), (640, 304), (568, 320), (844, 340))
  screen = Screen { width, height }
  expect_in_view(
    begin(number: "1", screen: screen),
    screen,
    "[role=timer], header button, .attic, .errands button",
  )
}

test "on any sideways screen it all fits, with the longest label and two reasons" {
  set_time_limit(120s)
  tab = begin(number: "1", screen: Screen { width: 844, height: 340 })
  rush(tab, "down left up p")
  wait(400ms)
  expect tab.is_visible("Swap for the clay crock")
    and tab.has_text(css(".controls > p"), "one. Pick")
  for width in [540, 568, 640, 719, 720, 844, 932] {
    for height in [280, 320, 375, 430] {
      tab.resize(width, height)
      expect_in_view(tab, Screen { width, height }, "main, header > *, .attic")
      expect_apart(tab, ".stage, .controls > p, .errands button, .ledger :is(dt, dd)", "main")
      expect not tab.overflows_horizontally(css(".ledger :is(dt, dd), .errands button"))
      for place in 1..=4 {
        button = ".errands button:nth-child({place})"
        expect_apart(tab, "{button} span", button)
      }
    }
  }
}

test "the strip of sounds covers neither hole beside you, and a tap on one patches it" {
  set_time_limit(240s)
  tab = begin(storm: "The great gale", number: "1", screen: phone, frame_rate: 4)
  wait_until(tab, "3:30")
  tab.tap("Mute")
  for (width, height) in [(390, 664), (412, 785), (768, 1024)] {
    screen = Screen { width, height }
    tab.resize(width, height)
    expect_in_view(tab, screen, ".overview")
    strip = tab.bounding_box(css(".overview"))
    for bay in [3, 5] {
      expect not strip.overlaps(tab.bounding_box(in_bay(".hole", bay)))
    }

    press_window(tab, middle(tab.bounding_box(in_bay(".hole", 5))), by: :finger)
    wait(500ms)
    expect bay_of(tab, ".patch") == 5
    rush(tab, "up left")
    wait(500ms)
  }
}

test "a tap on the hole at the ridge patches it, and presses no button" {
  set_time_limit(240s)
  tab = begin(storm: "A downpour", number: "2", screen: phone, frame_rate: 4)
  rush(tab, "left left")
  wait_until(tab, "3:25")
  for (width, height) in [(390, 664), (375, 600), (375, 553), (360, 560)] {
    tab.resize(width, height)
    press_window(tab, middle(tab.bounding_box(in_bay(".hole", 9))), by: :finger)
    wait(750ms)
    expect tab.attribute("Show sounds", "aria-pressed") == "false" and bay_of(tab, ".figure") == 9
    expect remark(tab) == "Patched. The water runs down the rafter to your right."
    rush(tab, "up left left")
    wait(750ms)
  }
}

// Where a hole or a patch could be in each bay, if the picture is drawn in this box.
fn rafter_boxes(forecast: Weather, frame: BoundingBox) -> List<BoundingBox> {
  scale = min(frame.width / layout.width, frame.height / layout.height)
  left = middle(frame).0 - scale * layout.width / 2.0
  List.filled_by(bay_count, bay => BoundingBox {
    x: left + scale * (layout.x_of(bay) - 30.0),
    y: frame.y + scale * (layout.rafter_y(forecast.roof(), bay) - 30.0),
    width: scale * 60.0,
    height: scale * 50.0,
  })
}

const sizes: List<(Int, Int)> = [
  (320, 480), (360, 560), (375, 553), (390, 664), (412, 785), (480, 320), (500, 560), (568, 320),
  (600, 480), (640, 304), (700, 600), (768, 1024), (844, 340), (900, 650), (1000, 519), (1000, 720),
  (1024, 768), (1150, 800), (1280, 800), (1366, 650), (1920, 1080),
]

test "nothing covers any hole or patch, or the strip, in any storm and on any screen" {
  set_time_limit(240s)
  (forecast, pointer) =
    (Weather.all[each(0..Weather.all.size)], each(Pointer.finger, Pointer.mouse))
  tab = begin(storm: forecast.title, number: "1", screen: Screen { ..phone, pointer })
  for _ in ["with the sounds hidden", "and shown"] {
    for (width, height) in sizes {
      tab.resize(width, height)
      frame = tab.bounding_box(css(".attic"))
      covers = tab.bounding_boxes(css("header > *, .overview, footer"))
      for at, cover in covers { expect not covers[..at].any(other => other.overlaps(cover)) }
      for hole in rafter_boxes(forecast, frame) {
        // A picture that's cropped slides as you walk, so its holes can be anywhere across.
        is_cropped = frame.width > F64(width) + 0.5
        path = if is_cropped { BoundingBox { ..hole, x: 0.0, width: F64(width) } } else { hole }
        expect (width, height, covers.filter(cover => cover.overlaps(path))) == (width, height, [])
      }
    }

    tab.click("Show sounds")
  }
}

test "nor does the clock cover one when a night is watched" {
  set_time_limit(120s)
  forecast = Weather.all[each(0..Weather.all.size)]
  tab = open_tab("/#night={night_code.write(Diary { weather: forecast, number: 1 })}")
  tab.click("Watch the night")
  for (width, height) in sizes {
    tab.resize(width, height)
    clock = tab.bounding_box(role(:timer))
    holes = rafter_boxes(forecast, tab.bounding_box(css(".lit svg")))
    expect (width, height, holes.filter(hole => hole.overlaps(clock))) == (width, height, [])
  }
}

test "the attic keeps its size on a screen that has room" {
  (screen, width) = each(
    (Screen { width: 390, height: 844 }, 858.0),
    (Screen { width: 1280, height: 800, pointer: :mouse }, 1129.0),
  )
  tab = begin(number: "1", screen: screen)
  for _ in ["with the sounds hidden", "and shown"] {
    expect tab.bounding_box(css(".attic")).width.is_near(width, 1.0)
    tab.click("Show sounds")
  }
}

fn expect_labels_to_fit(tab: BrowserTab) {
  for (width, height) in [
    (320, 640), (375, 667), (390, 800), (720, 390), (860, 390), (1000, 700), (1280, 800),
  ] {
    tab.resize(width, height)
    expect_apart(tab, ".errands button", "main")
    expect tab.bounding_boxes(css(".errands button")).all(box => box.y + box.height <= F64(height))
    for place in 1..=4 {
      button = ".errands button:nth-child({place})"
      expect_apart(tab, "{button} span", button)
    }
  }
}

test "the four errands' buttons are in view, with all of their words" {
  set_time_limit(120s)
  tab = begin(number: "1")
  rush(tab, "down left")
  wait(500ms)
  expect tab.texts(css(".errands span"))
    == ["Swap for the clay crock", "Pour it out", "Tip it in", "Patch (2 left)"]
  expect_labels_to_fit(tab)
  rush(tab, "right ".repeat(6) + "up")
  wait(2s)
  expect tab.is_visible("Set down the copper pot") and tab.is_visible("Pry off the patch")
  expect_labels_to_fit(tab)
}

test "the waiting presses are shown just above the buttons, and no number of them moves those" {
  set_time_limit(120s)
  (width, height) = each((320, 640), (390, 800), (800, 390), (1280, 800))

  // This night has no hole in bay 10, where the presses lead.
  tab = begin(number: "1")
  tab.resize(width, height)
  buttons = tab.bounding_boxes(css(".errands button"))
  rush(tab, "right p right right right down")
  shown = tab.bounding_boxes(css(".waiting li"))
  expect shown.size == 5 and tab.bounding_boxes(css(".errands button")) == buttons
  for index, box in shown {
    expect box.x + box.width <= (shown.get(index + 1)?.x else F64(width))
    expect 0.0 <= buttons[0].y - (box.y + box.height) <= 20.0
  }

  rush(tab, "up ".repeat(20))
  expect tab.is_visible("25 waiting") and tab.bounding_boxes(css(".errands button")) == buttons
  expect not tab.overflows_horizontally(css("html"))
  call_off = tab.bounding_box("Call off")
  expect call_off.x + call_off.width <= F64(width)
  expect not (buttons + [tab.bounding_box(css(".waiting ol"))]).any(box => box.overlaps(call_off))

  // Nor does the long remark that their refusals make.
  wait(1500ms)
  expect tab.has_text(role(:status), no_hole)
    and tab.bounding_boxes(css(".errands button")) == buttons
}
