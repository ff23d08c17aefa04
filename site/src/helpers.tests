import ./roof { Bay, Roof }

// There are ridges at 3 and 9, and a valley at 6. The second ridge is steeper on its right.
pub fn twin_gables(holes: [Bay], patches: u8 = 2) -> Roof {
  var roof = Roof([1, 2, 3, 4, 3, 2, 1, 2, 4, 5, 3, 2, 1], patches)
  for bay in holes { roof.crack(bay) }
  roof
}
