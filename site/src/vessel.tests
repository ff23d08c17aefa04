expect Kind.all.map(kind => kind.capacity()) == [24, 40, 56, 72, 96]

test "empty vessels ring at five different notes, the largest lowest" {
  expect Kind.all.map(kind => Vessel { kind }.pitch()) == [3100, 2700, 1900, 1500, 1000]
}

test "a teacup bends its note with each drop, and steps up the scale at every third" {
  pitches = [0, 1, 2, 3, 4, 24].map(level => Vessel { kind: :cup, level }.pitch())
  expect pitches == [3100, 3112, 3124, 3400, 3412, 5100]
}

test "no vessel is ever more than a third of a semitone off the scale" {
  for kind in Kind.all {
    for level in 0..=kind.capacity() {
      cents = Vessel { kind, level }.pitch() % 1200
      expect [0, 300, 500, 700, 1000].any(note => note <= cents <= note + 33)
    }
  }
}

test "a vessel is nearly full from three quarters up" {
  expect not Vessel { kind: :jar, level: 29 }.is_nearly_full()
  expect Vessel { kind: :jar, level: 30 }.is_nearly_full()
}
