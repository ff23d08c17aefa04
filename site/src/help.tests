// The help, on the first screen and in a pause.
import test_tabs { css, open_tab, role, wait }
import ./helpers { Ear }
import ./speaker { Speaker }

with test_tabs, Speaker = Ear {}

test "the help can be read before the night, and names the sounds and the keys" {
  tab = open_tab("/")
  tab.click("How to play")
  for sound in ["dull tap", "gulp", "splash"] { expect tab.has_text(role(:dialog), sound) }
  expect tab.texts(css("dialog kbd.shortcut")) == ["←", "→", "↓", "P", "T", "↑", "Backspace", "Esc"]
}

test "the help starts nothing, whatever is pressed in it and however it's closed" {
  storm = each("A passing shower", "A downpour", "The great gale")
  tab = open_tab("/")
  tab.click(storm)
  first_screen = tab.screen()
  for is_by_button in [true, false] {
    tab.click("How to play")
    for name in ["down", "left", "left", "right", "p", "up", "backspace"] { tab.press(name) }
    wait(5s)
    expect tab.count(role(:dialog)) == 1
    if is_by_button { tab.click("Close") } else { tab.press("escape") }
    expect tab.screen() == first_screen and tab.attribute(storm, "aria-pressed") == "true"
  }

  expect Speaker.wake.calls.is_empty() and Speaker.play.calls.is_empty()
  tab.click("Begin the night")
  expect tab.texts(role(:timer)) == ["12:00 am"] and tab.count("Pick up the copper pot") == 1
}

test "the first screen has all the help that a pause has" {
  tab = open_tab("/")
  tab.click("How to play")
  help = tab.texts(css("dialog :is(p, dl)"))
  for label in ["Close", "Begin the night", "Pause"] { tab.click(label) }
  expect tab.texts(css("dialog :is(p, dl)")) == help
}

test "the help and the pause both list T" {
  tab = open_tab("/")
  if each(false, true) {
    for label in ["Begin the night", "Pause"] { tab.click(label) }
  } else {
    tab.click("How to play")
  }

  expect tab.texts(css("dialog kbd")).has("T")
  expect tab.is_visible("Tip it into the vessel where you stand")
}
