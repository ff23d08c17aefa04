import ./helpers { twin_gables }

// The bay that a drop is in after each pulse, until it lands.
fn journey(roof: Roof, from: Bay) -> List<Int> {
  var drop = Drop { bay: from }, bays = List<Int>()
  while not drop.has_landed() {
    drop = drop.moved(roof)
    bays.push(drop.bay)
  }

  bays
}

expect journey(twin_gables([2]), 2) == [2, 2, 2]

test "a blocked drop runs a bay on each pulse, and falls at the first opening" {
  var roof = twin_gables([9, 11])
  roof.patch(9)
  expect journey(roof, 9) == [10, 11, 11, 11, 11]
}

test "a patch is too late for a drop that's already falling" {
  var roof = twin_gables([2])
  falling = Drop { bay: 2 }.moved(roof)
  roof.patch(2)
  expect falling.moved(roof) == Drop { bay: 2, fallen: 2 }
}

test "on any roof, a drop lands below its outlet" (heights: [u8; 13], holes: List<Bay>, from: Bay) {
  var roof = Roof(heights, 0)
  for bay in holes { roof.crack(bay) }
  expect journey(roof, from).last() == roof.outlet(from)
}
