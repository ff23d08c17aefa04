import test_tabs { wait }
import ./playing { Ear, bay_of, begin, catch_first_leak, click_bay, heard }

with test_tabs, Speaker = Ear {}

test "the pot's note climbs with every drip, and each is on its pulse" {
  tab = begin()
  _ = catch_first_leak(tab)
  wait(6800ms)
  notes = heard(:ring(:pot)).filter(cue => cue.at_ms > 2700)
  expect notes.map(cue => cue.cents) == [5, 10, 15, 20, 25, 30, 300, 305, 310]
  expect notes.map(cue => cue.at_ms) == [2850, 3750, 4650, 5250, 6150, 7050, 7650, 8550, 9450]
}

test "a leak is heard from its own side, until you stand under it" {
  tab = begin()
  wait(3s)
  leak = bay_of(tab, ".hole")
  expect heard(:tap).map(cue => cue.pan.sign()) == [F64(leak - 6).sign()]
  click_bay(tab, leak)
  wait(3s)
  expect heard(:tap).last()?.pan == 0.0
}
