import ./helpers { twin_gables }

// Bay 4 is at (440, 390) on this roof, and bay 5 at (520, 400).
test "a blocked drop is drawn along the rafter, and a falling one straight below its hole" {
  expect position(Drop { bay: 4 }, twin_gables([]), 0.5) == (480.0, 395.0)
  expect position(Drop { bay: 4, fallen: 1 }, twin_gables([4]), 0.5) == (440.0, 446.0)
}
