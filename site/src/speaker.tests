import test_tabs { wait }
import ./helpers { Ear, bay_of, begin, catch_first_leak, heard, ledger, played_so_far, press_bay }

with test_tabs, Speaker = Ear {}

test "the pot's note climbs with every drip, and each is on its pulse" {
  tab = begin()
  _ = catch_first_leak(tab)
  wait(6800ms)
  notes = heard(:ring(:pot)).filter(cue => cue.at_ms > 2700)
  expect notes.map(cue => cue.cents) == [5, 10, 15, 20, 25, 30, 300, 305, 310]
  expect notes.map(cue => cue.at_ms) == [2850, 3750, 4650, 5250, 6150, 7050, 7650, 8550, 9450]
}

test "a leak is heard from its own side, until you stand under it" {
  tab = begin()
  wait(3s)
  leak = bay_of(tab, ".hole")
  expect heard(:tap).map(cue => cue.pan.sign()) == [F64(leak - 6).sign()]
  press_bay(tab, leak)
  wait(3s)
  expect heard(:tap).last()?.pan == 0.0
}

test "every drop in the ledger was heard, even when several land in one frame" {
  set_time_limit(120s)
  tab = begin(storm: "The great gale")
  _ = catch_first_leak(tab)
  tab.set_frame_rate(4)
  wait(55s)
  tab.click("Pause")

  // Lifting the pot and setting it down rang it twice, and knocked once.
  played = played_so_far().map(cue => cue.sound)
  run_over = heard(:splash).size
  in_vessels = played.count(sound => sound is :ring(_)) - 2 - run_over
  on_floor = heard(:tap).size - 1 + run_over
  expect run_over > 0 and ledger(tab).ends_with(" {in_vessels} 0 {on_floor}")
}

test "an errand that's repeated within an instant is heard once" {
  set_time_limit(120s)
  name = each("down", "up")
  tab = begin()
  _ = catch_first_leak(tab)
  for detour in ["left", "p", "right"] { tab.press(detour) }
  for _ in 0..9 { tab.press(name) }
  wait(1s)
  played = played_so_far()
  expect played.all(cue => played.count(other => other == cue) == 1)
}
