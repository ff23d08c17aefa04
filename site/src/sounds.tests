import math { tau }

// How much of one frequency there is in the first tenth of a second.
fn strength_at(samples: [F32], frequency: F64) -> F64 {
  var real = 0.0, imaginary = 0.0
  for index, sample in samples[..4410] {
    angle = tau * frequency * F64(index) / 44_100.0
    real += F64(sample) * angle.cos()
    imaginary += F64(sample) * angle.sin()
  }

  real.hypot(imaginary)
}

// In semitones above the low A.
fn loudest_note(samples: [F32]) -> Int? {
  strengths = List.filled_by(60, note => strength_at(samples, 110.0 * (F64(note) / 12.0).exp2()))
  strengths.find_where(strength => strengths.all(other => other <= strength))
}

test "the loudest tone in each vessel's voice is its note" {
  expect Kind.all.map(kind => loudest_note(Sound.ring(kind).samples()) else -1)
    == [31, 27, 19, 15, 10]
}

test "every sound can be heard, doesn't clip, and begins and ends in silence" {
  effects: List<Sound> = [
    :gulp, :splash, :tap, :hammer, :creak, :pour, :slosh, :thunder, :hum, :bird,
  ]
  for samples in effects.map(sound => sound.samples()) + Kind.all.map(ring) {
    expect samples.any(sample => sample.abs() > 0.25) and samples.all(sample => sample.abs() <= 1.0)
    expect samples[0] == 0.0 and samples[samples.size - 1].abs() < 0.01
  }
}

test "every drop raises every vessel's frequency" {
  for kind in Kind.all {
    for level in 0..kind.capacity() {
      (before, after) = (Vessel { kind, level }, Vessel { kind, level: level + 1 })
      expect synth.hertz(before.pitch()) < synth.hertz(after.pitch())
    }
  }
}
