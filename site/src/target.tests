// Trying a night again, with a percentage to beat.
import test_tabs { css }
import ./helpers { Ear, after_night_a, enter, ledger, play_night_a, sleep_until_morning, stains }
import ./speaker { Speaker }

with test_tabs, Speaker = Ear {}

test "a night is tried again with its percentage to beat" {
  set_time_limit(120s)
  tab = after_night_a()
  expect tab.is_visible("A passing shower, number 1") and tab.count(css(".target")) == 0
  expect ledger(tab) == "701 0 56 56 589" and stains(tab) == [(2, "133"), (3, "160"), (11, "296")]

  tab.click("Try this night")
  tab.click("A passing shower")
  expect tab.value("Night number") == "1" and tab.texts(css(".target")) == ["15% to beat"]
  enter(tab, "Begin the night")
  sleep_until_morning(tab)
  expect tab.texts(css(".target")) == ["Your 5% fell short of 15%."]

  tab.click("Try this night")
  play_night_a(tab)
  expect tab.texts(css(".target")) == ["Your 15% beat 5%."]
}

test "any other night has no target" {
  set_time_limit(120s)
  way = each("storm", "number", "giving up", "another")
  tab = after_night_a()
  tab.click(if way == "another" { "Another night" } else { "Try this night" })
  match way {
    "storm" => for storm in ["A downpour", "A passing shower"] { tab.click(storm) }
    "number" => for typed in ["12", "1"] { tab.type("Night number", typed) }
    "giving up" => for label in ["Begin the night", "Pause", "Give up the night"] {
      enter(tab, label)
    }
    else => {}
  }

  expect tab.count(css(".target")) == 0
  expect (tab.value("Night number") == "1") == (way is "storm" | "number")
}
