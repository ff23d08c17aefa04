import test_tabs { css, open_tab, role, wait }
import ./helpers { Ear, begin, ledger, sleep_until_morning, stains }
import ./speaker { Speaker }

with test_tabs, Speaker = Ear {}

test "the help can be read before the night, and names the sounds and the keys" {
  tab = open_tab("/")
  tab.click("How to play")
  for sound in ["dull tap", "gulp", "splash"] { expect tab.has_text(role(:dialog), sound) }
  expect tab.texts(css("dialog kbd.shortcut")) == ["←", "→", "↓", "P", "T", "↑", "Backspace", "Esc"]
}

test "the help starts nothing, whatever is pressed in it and however it's closed" {
  storm = each("A passing shower", "A downpour", "The great gale")
  tab = open_tab("/")
  tab.click(storm)
  first_screen = tab.screen()
  for is_by_button in [true, false] {
    tab.click("How to play")
    for name in ["down", "left", "left", "right", "p", "up", "backspace"] { tab.press(name) }
    wait(5s)
    expect tab.count(role(:dialog)) == 1
    if is_by_button { tab.click("Close") } else { tab.press("escape") }
    expect tab.screen() == first_screen and tab.attribute(storm, "aria-pressed") == "true"
  }

  expect Speaker.wake.calls.is_empty() and Speaker.play.calls.is_empty()
  tab.click("Begin the night")
  expect tab.texts(role(:timer)) == ["12:00 am"] and tab.count("Pick up the copper pot") == 1
}

test "the first screen has all the help that a pause has" {
  tab = open_tab("/")
  tab.click("How to play")
  help = tab.texts(css("dialog :is(p, dl)"))
  for label in ["Close", "Begin the night", "Pause"] { tab.click(label) }
  expect tab.texts(css("dialog :is(p, dl)")) == help
}

test "a number settles the leaks, and is kept when a storm is chosen" {
  set_time_limit(120s)
  (storm, percent, drops) =
    each(("A passing shower", 5, "701 0 40 0 661"), ("A downpour", 16, "1,163 0 192 0 971"))
  tab = begin(storm: storm, number: "1")
  sleep_until_morning(tab)
  expect tab.is_visible("You kept {percent}% of the rain off the floor.") and ledger(tab) == drops
  if percent == 5 {
    expect stains(tab) == [(2, "133"), (3, "160"), (7, "140"), (11, "228")]
  }
}

test "anything but a night's number gets a sentence, and no night begins" {
  tab = open_tab("/")
  sentence = "Type a whole number from 1 to 999999."
  for typed in ["0", "1000000", "-3", "1.5", "rain", ""] {
    tab.type("Night number", typed)
    tab.press("enter")
    tab.click("A downpour")
    tab.click("Begin the night")
    expect tab.is_visible(sentence) and tab.count(role(:timer)) == 0
  }

  tab.type("Night number", "999999")
  expect not tab.is_visible(sentence)
  tab.press("enter")
  expect tab.texts(role(:timer)) == ["12:00 am"]
}

test "a number is drawn for the first night, and a new one on giving up" {
  tab = open_tab("/")
  first = tab.value("Night number")
  for label in ["The great gale", "Begin the night", "Pause", "Give up the night"] {
    tab.click(label)
  }

  second = tab.value("Night number")
  expect first != second and tab.attribute("The great gale", "aria-pressed") == "true"
  for typed in [first, second] { expect typed.to_int() is some(1..=999_999) }
}
