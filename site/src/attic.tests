import ./helpers { twin_gables }

// Rains on a bay, and lets all of it land.
fn soak(edit attic: Attic, roof: Roof, bay: Bay, drops: Int) -> List<Landing> {
  var landings = List<Landing>()
  for _ in 0..drops { attic.rain(bay) }
  while not attic.drops.is_empty() { landings.append(attic.flow(roof)) }
  landings
}

test "a drop is on the roof until it lands" {
  var attic = Attic()
  roof = twin_gables([2])
  attic.rain(2)
  for _ in 0..2 { expect attic.flow(roof).is_empty() }
  expect attic.tally() == Tally { on_roof: 1, in_vessels: 0, on_floor: 0, poured: 0 }
  expect attic.flow(roof) == [Landing { bay: 2, impact: :missed }]
  expect attic.tally() == Tally { on_roof: 0, in_vessels: 0, on_floor: 1, poured: 0 }
}

test "a teacup holds 24 drops, and the rest run over onto its own bay" {
  var attic = Attic()
  attic.furnish(2, :cup)
  landings = soak(edit attic, twin_gables([2]), 2, 27)
  full = Vessel { kind: :cup, level: 24 }
  expect landings[23].impact == :caught(full) and landings[24].impact == :overflowed(full)
  expect attic.spots[2] == Spot { vessel: full, spilled: 3 }
}

test "of three drops that land together in room for two, each is reported as it fell" {
  var attic = Attic()
  attic.furnish(2, :cup)
  _ = soak(edit attic, twin_gables([2]), 2, 22)
  full = Vessel { kind: :cup, level: 24 }
  expect soak(edit attic, twin_gables([2]), 2, 3).map(landing => landing.impact)
    == [:caught(Vessel { kind: :cup, level: 23 }), :caught(full), :overflowed(full)]
}

test "a vessel that's carried keeps its water, and catches no more" {
  var attic = Attic()
  attic.furnish(2, :jar)
  _ = soak(edit attic, twin_gables([2]), 2, 7)
  attic.swap(2)
  _ = soak(edit attic, twin_gables([2]), 2, 2)
  expect attic.tally() == Tally { on_roof: 0, in_vessels: 7, on_floor: 2, poured: 0 }
  attic.pour()
  attic.pour()
  expect attic.tally() == Tally { on_roof: 0, in_vessels: 0, on_floor: 2, poured: 7 }
}

test "water from a patched hole lands at the next opening" {
  var attic = Attic(), roof = twin_gables([4])
  roof.patch(4)
  expect soak(edit attic, roof, 4, 1) == [Landing { bay: 6, impact: :missed }]
}

test "a tip fills the standing vessel as far as its brim, and the rest runs over onto its bay" {
  (drops, level, spilled) = each((1, 11, 0), (14, 24, 0), (15, 24, 1), (56, 24, 42))
  var attic = Attic()
  roof = twin_gables([2, 4])
  attic.furnish(2, :pot)
  attic.furnish(4, :cup)
  _ = soak(edit attic, roof, 2, drops)
  _ = soak(edit attic, roof, 4, 10)
  attic.swap(2)
  into = Vessel { kind: :cup, level }
  expect attic.tip(4) == Tip { from: Vessel { kind: :pot, level: drops }, into, spilled }
  expect attic.held == Vessel { kind: :pot } and attic.spots[4] == Spot { vessel: into, spilled }
  expect attic.tally() == Tally { on_roof: 0, in_vessels: level, on_floor: spilled, poured: 0 }
}
