// The wording of the advice and the remarks. errands.tests has what each errand and refusal says.
import test_tabs { css, wait }
import ./helpers { Ear, begin, pot_to_first_leak, remark, rush, wait_until }
import ./speaker { Speaker }

with test_tabs, Speaker = Ear {}

test "a leak that opens in your own bay is just above you" {
  tab = begin(number: "1")
  tab.press("right")
  wait_until(tab, "12:50")
  wait(1s)
  expect remark(tab) == "A slate gives way, just above you."
}

test "the advice goes on to pouring, patching and listening, and back if the patch comes off" {
  patching = "A patch sends a leak down to the next opening, so one pot can catch two."
  tab = begin(number: "1")
  rush(tab, pot_to_first_leak)
  wait(6s)
  expect remark(tab)
    == "The note climbs as it fills. When it starts to gulp, pick it up and pour it out."
  rush(tab, "down p")
  wait(5s)
  expect remark(tab) == patching
  rush(tab, "right ".repeat(5) + "up")
  wait(5s)
  expect remark(tab)
    == "Listen. A gulp is nearly full, a splash is running over, and a dull tap is the floor."
  tab.press("up")
  wait(3s)
  expect remark(tab) == patching
}

test "a single drop is tipped and poured in the singular" {
  tab = begin(number: "1")
  rush(tab, pot_to_first_leak)
  while not tab.texts(css(".ledger div")).has("in vessels 1") { wait(100ms) }
  rush(tab, "down left left left t")
  wait(1s)
  expect remark(tab) == "You tip 1 drop into the tin pail."
  rush(tab, "down p")
  wait(1s)
  expect remark(tab) == "You pour 1 drop out of the window."
}
