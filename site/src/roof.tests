import ./helpers { twin_gables }

test "on a sound roof, water runs to the eaves or the valley" {
  roof = twin_gables([])
  expect List.filled_by(13, bay => roof.outlet(bay)) == [0, 0, 0, 0, 6, 6, 6, 6, 6, 12, 12, 12, 12]
}

test "a patch sends its water to the next hole down, and never to one above" {
  var roof = twin_gables([9, 10, 11])
  roof.patch(10)
  expect roof.outlet(10) == 11
  roof.patch(11)
  expect roof.outlet(10) == 12
  roof.pry_off(10)
  expect roof.outlet(10) == 10
}

test "patches run out, and prying one off frees it" {
  var roof = twin_gables([1, 2], patches: 1)
  roof.patch(1)
  expect not roof.can_patch(2)
  roof.pry_off(1)
  expect roof.can_patch(2)
}

test "neither sound boards nor a valley can be patched" {
  roof = twin_gables([6])
  expect not roof.can_patch(5) and not roof.can_patch(6)
}

test "a flat roof carries water nowhere" (bay: Bay) {
  expect Roof([5; bay_count], 0).outlet(bay) == bay
}
