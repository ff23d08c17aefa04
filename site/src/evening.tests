import test_tabs { css, open_tab, role }
import ./playing { Ear }
import ./speaker { Speaker }

with test_tabs, Speaker = Ear {}

test "the help can be read before the night, and names the sounds and the keys" {
  tab = open_tab("/")
  tab.click("How to play")
  for sound in ["dull tap", "gulp", "splash"] { expect tab.has_text(role(:dialog), sound) }
  expect tab.texts(css("dialog kbd.shortcut")) == ["←", "→", "↓", "P", "↑", "Backspace", "Esc"]
}
