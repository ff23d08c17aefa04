// The presses that wait their turns, on the page.
import test_tabs { BrowserTab, css, wait }
import ./helpers {
  Ear, at_floor, bay_of, begin, no_hole, press_bay, remark, rush, stands_holding, waiting,
}
import ./speaker { Speaker }

with test_tabs, Speaker = Ear {}

fn walk(tab: BrowserTab, bay: Int) {
  steps = bay - bay_of(tab, ".figure")
  for _ in 0..steps.abs() {
    tab.press(if steps < 0 { "left" } else { "right" })
  }
}

fn has_poured(tab: BrowserTab, drops: Int) -> Bool {
  tab.texts(css(".ledger div")).has("poured away {drops}")
}

// Waits by the copper pot until it has nine drops of the first leak, and returns the leak's bay.
// The tenth lands half a second later.
fn catch_nine_drops(tab: BrowserTab) -> Int {
  tab.press("down")
  wait(700ms)
  leak = bay_of(tab, ".hole")
  walk(tab, leak)
  tab.press("down")
  wait(8850ms)
  leak
}

fn carry_nine_drops_to_bay_nine() -> BrowserTab {
  tab = begin()
  _ = catch_nine_drops(tab)
  tab.press("down")
  walk(tab, 9)
  wait(3s)
  tab
}

test "a step after a pick-up doesn't lose it" {
  tab = begin()
  rush(tab, "right down right")
  wait(3s)
  expect stands_holding(tab, 8, "jar") and tab.count(css(".standing-jar")) == 0
  expect bay_of(tab, ".standing-pot") == 6 and bay_of(tab, ".standing-pail") == 8
}

test "a press that's refused says why, and the rest go on" {
  tab = begin()
  rush(tab, "right up down")
  wait(500ms)
  expect remark(tab) == "{no_hole} The jam jar is empty."
  wait(2500ms)
  expect stands_holding(tab, 7, "jar") and tab.count("Patch (2 left)") == 1
}

test "a pot is fetched, poured and set down by four quick keys" {
  tab = begin()
  _ = catch_nine_drops(tab)
  tab.press("left")
  wait(700ms)
  rush(tab, "right down p down")
  wait(3s)
  expect bay_of(tab, ".standing-pot") == 6 and has_poured(tab, 10)
  tab.press("down")
  expect remark(tab) == "The copper pot is empty."
}

test "keys pressed on the way to the window wait for the pour" {
  tab = carry_nine_drops_to_bay_nine()
  rush(tab, "p right right right down")
  wait(600ms)
  expect waiting(tab) == ["P pour", "→", "→", "→", "↓ lift/set"]
  wait(2400ms)
  expect has_poured(tab, 9) and waiting(tab).is_empty()
  expect bay_of(tab, ".figure") == 9 and bay_of(tab, ".standing-pot") == 9
}

test "the buttons wait their turns as the keys do" {
  tab = carry_nine_drops_to_bay_nine()
  tab.click("Pour it out")
  tab.click("Set down the copper pot")
  wait(3s)
  expect has_poured(tab, 9) and bay_of(tab, ".standing-pot") == 6
}

test "a pause keeps what's waiting, even a step against the walk" {
  tab = begin()
  rush(tab, "right right down left escape backspace")
  wait(5s)
  tab.click("Carry on")
  expect waiting(tab) == ["↓ lift/set", "←"]
  wait(3s)
  expect stands_holding(tab, 7, "pail")
}

test "giving up drops what's waiting" {
  tab = begin()
  rush(tab, "right down up right escape")
  for label in ["Give up the night", "Begin the night"] { tab.click(label) }
  expect waiting(tab).is_empty()
  wait(3s)
  expect bay_of(tab, ".figure") == 6 and bay_of(tab, ".standing-pot") == 6
}

test "Backspace calls off all that's waiting, and the walk goes on" {
  tab = carry_nine_drops_to_bay_nine()
  rush(tab, "p down")
  wait(300ms)
  tab.press("backspace")
  wait(3s)
  expect stands_holding(tab, 6, "pot") and has_poured(tab, 0)
  tab.press("p")
  expect has_poured(tab, 9)
}

test "a click elsewhere calls off all that's waiting" {
  set_time_limit(120s)
  tab = carry_nine_drops_to_bay_nine()
  rush(tab, "p down")
  wait(300ms)
  press_bay(tab, 12, y: at_floor)
  wait(3s)
  expect stands_holding(tab, 12, "pot") and has_poured(tab, 0)
}

test "a click's errand takes the place of all that's waiting" {
  tab = begin()
  press_bay(tab, 8, y: at_floor)
  rush(tab, each("", "left down"))
  press_bay(tab, 8, y: at_floor)
  wait(3s)
  expect stands_holding(tab, 8, "pail")
}

test "a click that only asks for the same walk leaves it all waiting" {
  tab = begin()
  rush(tab, "right right down left")
  press_bay(tab, 8)
  wait(3s)
  expect stands_holding(tab, 7, "pail")
}

test "on a phone, a button calls off all that's waiting, and the walk goes on" {
  set_time_limit(120s)
  tab = carry_nine_drops_to_bay_nine()
  tab.resize(390, 800)
  expect tab.count("Call off") == 0
  for label in ["Pour it out", "Set down the copper pot", "Call off"] { tab.tap(label) }
  wait(3s)
  expect stands_holding(tab, 6, "pot") and has_poured(tab, 0)
  tab.press("p")
  expect has_poured(tab, 9)
}
