import test_tabs { css, wait }
import ./helpers { Ear, bay_of, begin, catch_first_leak }

with test_tabs, Speaker = Ear {}

test "muting shows each sound where it's made" {
  tab = begin()
  wait(3100ms)
  expect tab.count(css(".attic .echo")) == 0
  tab.click("Mute")
  expect bay_of(tab, ".attic .echo") == bay_of(tab, ".hole")
    and tab.count(css(".attic .echo .voice-floor")) == 1
  tab.click("Mute")
  tab.click("Show sounds")
  expect tab.count(css(".attic .echo")) == 0
  expect Speaker.set_muted.calls.map(call => call.args.is_muted) == [true, false]
}

test "a shown note is as far up as its pot is full" {
  tab = begin()
  tab.click("Show sounds")
  _ = catch_first_leak(tab)
  wait(5300ms)

  // Seven drops fill an eighth of the pot.
  expect tab.count(css(".attic .voice-pot .note[transform='translate(0 -33.75)']")) == 1
}
