import test_tabs { BrowserTab, css, wait }
import ./helpers { Ear, bay_of, begin, ledger, press_bay, twin_gables }
import ./speaker { Speaker }
import ./weather { Weather }

// Bay 4 is at (440, 390) on this roof, and bay 5 at (520, 400).
test "a blocked drop is drawn along the rafter, and a falling one straight below its hole" {
  expect position(Drop { bay: 5, ran_from: 4 }, twin_gables([]), 0.5) == (480.0, 395.0)
  expect position(Drop { bay: 4, fallen: 2 }, twin_gables([4]), 0.5) == (440.0, 516.0)
}

// On each of `mends`, which count frames of 10 ms, the drop's bay is patched or pried open.
test "a drop is drawn lower on every frame, and never jumps, whenever the roof is mended" (
  forecast: Weather,
  holes: List<Bay>,
  leak: Bay,
  mends: List<u8>,
) {
  var rafters = forecast.roof(), bead = Drop { bay: leak }, frame = 0
  for bay in holes + [leak] { rafters.crack(bay) }
  var (last_x, last_y) = position(bead, rafters, 0.0)
  loop {
    frame += 1
    if mends.any(at => at % 64 == frame) { mend(edit rafters, bead.bay) }
    if frame % 15 == 0 { bead = bead.moved(rafters) }
    if bead.has_landed() { break }
    (x, y) = position(bead, rafters, F64(frame % 15) / 15.0)
    expect last_y < y < last_y + 40.0 and (x - last_x).abs() < 6.0
    (last_x, last_y) = (x, y)
  }

  expect last_x == x_of(bead.bay) and floor_line - 52.0 < last_y < floor_line
}

fn mend(edit rafters: Roof, bay: Bay) {
  if rafters.boards[bay] == :patched {
    rafters.pry_off(bay)
  } else if rafters.can_patch(bay) {
    rafters.patch(bay)
  }
}

fn drawn_drop(tab: BrowserTab) -> (F64, F64) {
  transform = tab.attribute(css(".drop"), "transform") else panic("it has no transform")
  numbers = transform["translate(".size..transform.size - 1].words().list()
  [x, y] = numbers.filter_map(number => number.to_float()) else panic("it isn't a point")
  (x, y)
}

// Where the night's first drop is drawn, on each frame until it lands.
fn follow_first_drop(tab: BrowserTab) -> List<(F64, F64)> {
  var points = List<(F64, F64)>()
  for _ in 0..35 {
    wait(100ms)
    if ledger(tab).starts_with("1 1 ") { points.push(drawn_drop(tab)) }
  }

  points
}

fn only_descends(points: [(F64, F64)]) -> Bool {
  points.size >= 4 and every at in 1..points.size { points[at].1 > points[at - 1].1 }
}

test "a drop is seen to fall straight from an open hole" with test_tabs, Speaker = Ear {} {
  tab = begin()
  points = follow_first_drop(tab)
  hole_x = x_of(bay_of(tab, ".hole"))
  expect only_descends(points) and points.all(point => point.0 == hole_x)
}

test "a drop is seen to run down from a patch to the eaves" with test_tabs, Speaker = Ear {} {
  tab = begin()
  wait(700ms)
  leak = bay_of(tab, ".hole")
  press_bay(tab, leak)
  tab.press("up")
  points = follow_first_drop(tab)
  eaves_x = x_of(if leak < 6 { 0 } else { 12 })
  expect only_descends(points) and points[0].0 != eaves_x and points[points.size - 1].0 == eaves_x
}

test "prying a patch off doesn't pull a drop back up" with test_tabs, Speaker = Ear {} {
  tab = begin()
  wait(700ms)
  press_bay(tab, bay_of(tab, ".hole"))
  tab.press("up")

  // One frame after it's let in, the first drop is partway through its first pulse.
  while tab.count(css(".drop")) == 0 { wait(100ms) }
  wait(100ms)
  before = drawn_drop(tab)
  tab.click("Pry off the patch")
  expect drawn_drop(tab) == before
}

// The first leak lets drops in at 2.4, 3.3, 4.2 and 4.8 seconds, and each lands 0.45 later.
test "a leak that's left alone makes a puddle below it, and every drop is in the ledger"
    with test_tabs {
  tab = begin()
  expect ledger(tab) == "0 0 0 0 0" and tab.count(css(".hole, .puddle")) == 0
  wait(5100ms)
  expect tab.texts(css(".ledger div"))
    == ["drops of rain 4", "on the roof 1", "in vessels 0", "poured away 0", "on the floor 3"]
  leak = bay_of(tab, ".hole")
  expect bay_of(tab, ".puddle") == leak and bay_of(tab, ".drop") == leak
}
