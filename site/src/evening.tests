import test_tabs { open_tab, role }
import ./helpers { Ear, begin, ledger, sleep_until_morning, stains }
import ./speaker { Speaker }

with test_tabs, Speaker = Ear {}

test "a number settles the leaks, and is kept when a storm is chosen" {
  set_time_limit(120s)
  (storm, percent, drops) =
    each(("A passing shower", 5, "701 0 40 0 661"), ("A downpour", 16, "1,163 0 192 0 971"))
  tab = begin(storm: storm, number: "1")
  sleep_until_morning(tab)
  expect tab.is_visible("You kept {percent}% of the rain off the floor.") and ledger(tab) == drops
  if percent == 5 {
    expect stains(tab) == [(2, "133"), (3, "160"), (7, "140"), (11, "228")]
  }
}

test "anything but a night's number gets a sentence, and no night begins" {
  tab = open_tab("/")
  sentence = "Type a whole number from 1 to 999999."
  for typed in ["0", "1000000", "-3", "1.5", "rain", ""] {
    tab.type("Night number", typed)
    tab.press("enter")
    tab.click("A downpour")
    tab.click("Begin the night")
    expect tab.is_visible(sentence) and tab.count(role(:timer)) == 0
  }

  tab.type("Night number", "999999")
  expect not tab.is_visible(sentence)
  tab.press("enter")
  expect tab.texts(role(:timer)) == ["12:00 am"]
}

test "a number is drawn for the first night, and a new one on giving up" {
  tab = open_tab("/")
  first = tab.value("Night number")
  for label in ["The great gale", "Begin the night", "Pause", "Give up the night"] {
    tab.click(label)
  }

  second = tab.value("Night number")
  expect first != second and tab.attribute("The great gale", "aria-pressed") == "true"
  for typed in [first, second] { expect typed.to_int() is some(1..=999_999) }
}
