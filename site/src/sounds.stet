// The recipe for each sound. Nothing is recorded.
import math { pi }
import ./synth { Noise, bubble, render, sine, strike }
import ./vessel { Kind, Vessel }

// The rain loops after this long, just before its samples fade out.
pub const rain_seconds = 5.0

pub type Sound =
  | ring(Kind)
  | gulp
  | splash
  | tap
  | hammer
  | creak
  | pour
  | slosh
  | thunder
  | hum
  | bird

pub fn Sound.samples(self) -> List<F32> {
  var noise = Noise(1)
  match self {
    :ring(kind) => ring(kind)
    :gulp => render(0.25, time => 0.8 * bubble(330.0, time, 0.035))
    :splash => render(0.4, time => splash(edit noise, time))
    :tap => render(0.2, time => knock(edit noise, 190.0, time))
    :hammer => render(0.45, time => knock(edit noise, 520.0, time.floor_mod(0.15)))
    :creak => render(0.35, time => creak(time))
    :pour => render(0.9, time => pour(edit noise, time))
    :slosh => render(0.3, time => slosh(edit noise, time))
    :thunder => render(3.5, time => thunder(edit noise, time))
    :hum => render(6.0, time => hum(time))
    :bird => render(0.45, time => 0.5 * bubble(2100.0, time.floor_mod(0.15), 0.028))
  }
}

// One of the tones in a vessel's voice. `ratio` is its frequency over the vessel's note's.
data Partial { ratio: F64, loudness: F64, decay: F64 }

fn partial(ratio: F64, loudness: F64, decay: F64) -> Partial { Partial { ratio, loudness, decay } }

// China tinks, glass sings, copper beats like a bell, clay is a hollow thud, and tin clangs.
fn voice(kind: Kind) -> List<Partial> {
  match kind {
    :cup => [partial(1.0, 0.4, 0.13), partial(2.32, 0.14, 0.06), partial(4.25, 0.07, 0.03)]
    :jar => [partial(1.0, 0.36, 0.42), partial(2.76, 0.09, 0.16), partial(5.4, 0.04, 0.05)]
    :pot => [
      partial(1.0, 0.36, 0.45), partial(2.0, 0.13, 0.35), partial(2.02, 0.1, 0.35),
      partial(4.2, 0.08, 0.1),
    ]
    :crock => [partial(1.0, 0.68, 0.16), partial(3.0, 0.1, 0.06), partial(4.0, 0.12, 0.03)]
    :pail => [
      partial(1.0, 0.42, 0.36), partial(2.0, 0.22, 0.24), partial(3.01, 0.13, 0.16),
      partial(5.63, 0.08, 0.08), partial(8.21, 0.06, 0.05),
    ]
  }
}

// A drop in the empty vessel. Played faster, it's both higher and shorter, as a fuller one is.
fn ring(kind: Kind) -> List<F32> {
  note = synth.hertz(Vessel { kind }.pitch())
  partials = voice(kind)
  render(partials[0].decay * 5.0, time => {
    body =
      partials.sum(tone => tone.loudness * sine(note * tone.ratio, time) * strike(time, tone.decay))
    body + 0.12 * bubble(note * 2.0, time, 0.02)
  })
}

fn knock(edit noise: Noise, frequency: F64, time: F64) -> F64 {
  0.45 * sine(frequency, time) * strike(time, 0.026)
    + 0.7 * noise.below(frequency * 8.0) * strike(time, 0.016)
}

fn splash(edit noise: Noise, time: F64) -> F64 {
  spatter = strike(time, 0.045) + 0.5 * strike(time - 0.075, 0.05)
  0.55 * noise.below(5000.0) * spatter + 0.25 * bubble(900.0, time - 0.02, 0.02)
}

// A nail lets go in a quickening series of slips.
fn creak(time: F64) -> F64 {
  since_slip = (time + 2.0 * time * time).floor_mod(0.022)
  0.6 * sine(700.0, since_slip) * strike(since_slip, 0.005)
}

fn pour(edit noise: Noise, time: F64) -> F64 {
  glug = (time / 0.075).floor()
  bubbles = bubble(620.0 - 24.0 * glug + 90.0 * (glug * 2.4).sin(), time.floor_mod(0.075), 0.016)
  (0.3 * noise.below(2600.0) + 0.5 * bubbles) * swell(time, 0.9)
}

// One low wave and its rebound, where a pour is a long run of glugs.
fn slosh(edit noise: Noise, time: F64) -> F64 {
  wave = 0.6 * noise.below(400.0 + 900.0 * swell(time, 0.3)) * swell(time, 0.3)
  wave + 0.3 * bubble(170.0, time - 0.03, 0.04) + 0.2 * bubble(230.0, time - 0.15, 0.03)
}

fn thunder(edit noise: Noise, time: F64) -> F64 {
  roll = 0.75 + 0.25 * sine(2.3, time) * sine(0.9, time)
  0.9 * noise.below(110.0 + 1100.0 * (-time / 0.2).exp()) * strike(time, 0.9) * roll
}

// The wind across the chimney, on the low A.
fn hum(time: F64) -> F64 {
  tones = 0.5 * sine(110.0, time) + 0.25 * sine(220.4, time) + 0.1 * sine(329.5, time)
  tones * swell(time, 6.0)
}

fn swell(time: F64, length: F64) -> F64 { (pi * time / length).sin() }

// A wash of noise, with the patter of single drops in it. Each ear gets a different seed.
pub fn rain(seed: u16) -> List<F32> {
  var noise = Noise(seed), patter = 0.0
  render(rain_seconds + 0.1, _ => {
    patter = if noise.white() > 0.998 { noise.white().abs() } else { patter * 0.994 }
    noise.below(1500.0 + 2500.0 * patter) * (0.25 + 0.4 * patter)
  })
}

// The echo of a small wooden room.
pub fn echo(seed: u16) -> List<F32> {
  var noise = Noise(seed)
  render(1.5, time => noise.below(3000.0) * strike(time - 0.015, 0.3))
}
