import test_tabs { BrowserTab, css, open_tab, role, wait }
import ./helpers {
  Ear, after_night_a, bay_of, bay_x, begin, expect_apart, in_bay, ledger, morning_of, night_a,
  play_back, pot_to_first_leak, press_point, rush, sleep_until_morning,
}
import ./speaker { Speaker }

with test_tabs, Speaker = Ear {}

fn watch(tab: BrowserTab) -> BrowserTab {
  tab.click("Watch the night")
  tab
}

// The needle stops at every bar, and an hour has twelve.
fn drag_to(tab: BrowserTab, hour: Int) { tab.type("Time of night", "{12 * hour}") }

fn water_height(tab: BrowserTab, vessel: Str) -> Text? {
  tab.attribute(css(".{vessel} .water"), "height")
}

const mine = "You kept 15% of the rain off the floor."
const shared = "15% of the rain was kept off the floor."

fn expect_two_oclock(tab: BrowserTab, sentence: Str) {
  expect tab.texts(role(:timer)) == ["2:00 am"] and ledger(tab) == "102 2 56 0 44"
  expect bay_of(tab, ".figure") == 7 and tab.count(css(".figure .vessel")) == 0
  expect bay_of(tab, ".patch") == 7 and tab.count(css(".hole")) == 2
  expect tab.count(in_bay(".hole", 3)) == 1 and tab.count(in_bay(".hole", 11)) == 1
  expect bay_of(tab, ".standing-pot") == 11 and water_height(tab, "pot") == "34"
  expect water_height(tab, "jar") == "0" and tab.count(css(".drop")) == 2
  expect tab.count(in_bay(".puddle", 3)) == 1 and tab.count(in_bay(".puddle", 11)) == 1
  expect tab.texts(css("h1, h1 + p")) == ["Send for the plasterer", sentence]
}

test "the attic follows the needle either way, whether the night was played or sent" {
  set_time_limit(120s)
  (tab, sentence) = if each(true, false) {
    (after_night_a(), mine)
  } else {
    (open_tab(night_a), shared)
  }

  morning = morning_of(tab)
  drag_to(watch(tab), 2)
  expect tab.count(css(".stain, .darkness")) == 0
  expect_two_oclock(tab, sentence)
  drag_to(tab, 6)
  expect bay_of(tab, ".figure") == 11 and ledger(tab) == "701 0 56 56 589"
  drag_to(tab, 0)
  expect tab.count(css(".hole, .patch, .puddle")) == 0 and ledger(tab) == "0 0 0 0 0"
  for index, vessel in ["cup", "crock", "pot", "jar", "pail"] {
    expect bay_of(tab, ".standing-{vessel}") == 4 + index
  }

  drag_to(tab, 2)
  expect_two_oclock(tab, sentence)
  tab.click("Watch the night")
  expect morning_of(tab) == morning and tab.count(css(".figure")) == 0
}

test "the game's keys and clicks change nothing in it" {
  tab = watch(open_tab(night_a))
  drag_to(tab, 2)
  tab.focus(css("h1"))
  rush(tab, "down p t up left backspace escape")
  press_point(tab, role(:img, "The attic, lit"), (bay_x(11), 605.0))
  wait(2s)
  expect_two_oclock(tab, shared)
}

// Half a second after three, a walk begins: four bays to the pot, and five back to the window.
test "it moves with the playback, between the needle's stops" {
  tab = watch(open_tab(night_a))
  tab.set_frame_rate(10)
  drag_to(tab, 3)
  tab.click("Play it back")
  wait(2300ms)
  expect bay_of(tab, ".figure") == 8 and tab.count(css(".figure.walking .pot")) == 1
  wait(1200ms)
  expect water_height(tab, "pot") == "0" and tab.count(css(".thrown")) > 0
  expect tab.texts(css(".ledger div")).has("poured away 56")
  expect tab.texts(role(:timer)) == ["3:05 am"]
}

test "from the end of the night, the playback starts again at the beginning" {
  set_time_limit(120s)
  tab = begin(number: "1")
  rush(tab, pot_to_first_leak)
  sleep_until_morning(tab)
  drag_to(watch(tab), 6)
  expect tab.texts(role(:timer)) == ["6:00 am"] and ledger(tab) == "701 0 96 0 605"
  tab.click("Play it back")
  wait(1s)
  expect tab.texts(role(:timer)) == ["12:00 am"] and ledger(tab) == "0 0 0 0 0"
}

test "the playback sounds the same while it's watched" {
  set_time_limit(120s)
  heard = play_back(open_tab(night_a))
  expect play_back(watch(open_tab(night_a))) == heard
}

test "the whole attic is in view with the needle, and nothing overlaps, on a phone too" {
  set_time_limit(120s)
  tab = watch(open_tab(night_a))
  drag_to(tab, 2)
  for width in [390, 1280] {
    tab.resize(width, 800)
    parts = ".lit, .verdict :is(h1, p, dt, dd, button), .score :is(button, h2, li), .paper, .hours"
    expect_apart(tab, parts, ".morning")
    expect_apart(tab, ".slates.wet", ".lit")
    expect tab.bounding_box(css(".paper")).y + 100.0 <= tab.bounding_box(css(".lit")).y + 800.0
  }
}
