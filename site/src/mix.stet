// Which sounds an event makes, and how high, how loud and from which side they're heard.
import ./night { Event }
import ./sounds { Sound }
import ./storm
import ./tempo { bar_ms, night_ms }
import ./vessel { Vessel }

// The wind hums A, F, C and G under the drips, for two bars each.
const wind_cents = [0, -400, 300, -200]
const wind_ms = 2 * bar_ms

// `cents` raises the sound above its own pitch, and `pan` goes from -1 on the left to 1 on the
// right.
pub data Cue { sound: Sound, gain: F64, cents: Int = 0, pan: F64 = 0.0, at_ms: Int = 0 }

// How an event sounds to someone at `position`, which is in bays.
pub fn cues(event: Event, position: F64) -> List<Cue> {
  offset = F64(event.bay) - position

  // The pan changes fastest near the listener, so that even one bay's distance can be heard.
  pan = offset / (offset.abs() + 1.5)
  nearness = 1.0 / (1.0 + 0.14 * offset.abs())
  sources(event).map(cue => Cue { ..cue, gain: cue.gain * nearness, pan, at_ms: event.at_ms })
}

fn sources(event: Event) -> List<Cue> {
  match event.what {
    :landed(:caught(item)) if item.is_nearly_full() => [ring(item, 0.7), effect(:gulp, 0.5)]
    :landed(:caught(item)) => [ring(item, 0.7)]
    :landed(:overflowed(item)) => [ring(item, 0.4), effect(:splash, 0.7)]
    // Each floorboard has a knock of its own, so that two leaks can be told apart.
    :landed(:missed) => [Cue { sound: :tap, gain: 0.9, cents: event.bay * 5 % 13 * 60 }]
    :lifted(item) => [ring(item, 0.25)]
    :set_down(item) => [ring(item, 0.3), effect(:tap, 0.3)]
    :poured(_) => [effect(:pour, 0.7)]
    :patched(_) => [effect(:hammer, 0.7)]
    :pried_off => [effect(:creak, 0.5)]
    :cracked => [effect(:thunder, 0.8)]
    :refused(_) => []
  }
}

fn effect(sound: Sound, gain: F64) -> Cue { Cue { sound, gain } }

fn ring(item: Vessel, gain: F64) -> Cue {
  Cue { sound: :ring(item.kind), gain, cents: item.pitch() - Vessel { kind: item.kind }.pitch() }
}

pub proof fn fuller_rings_higher(lower: Vessel, higher: Vessel, gain: F64, other_gain: F64) {
  require lower.kind == higher.kind and lower.level < higher.level
  claim ring(lower, gain).sound == ring(higher, other_gain).sound
  claim ring(lower, gain).cents < ring(higher, other_gain).cents
}

// The wind's notes that begin at `from_ms` or later, and before `to_ms`.
pub fn wind(from_ms: Int, to_ms: Int) -> List<Cue> {
  var notes = List<Cue>()
  for index in from_ms.ceil_div(wind_ms)..min(to_ms, night_ms).ceil_div(wind_ms) {
    cents = wind_cents[index % wind_cents.size]
    notes.push(Cue { sound: :hum, gain: 0.07, cents, at_ms: index * wind_ms })
  }

  notes
}

pub fn rain_gain(at_ms: Int) -> F64 {
  strength = storm.strength(at_ms / bar_ms)
  if strength == 0 { 0.0 } else { 0.08 + 0.04 * F64(strength) }
}

// Two birds answer each other.
pub fn birdsong() -> List<Cue> {
  calls = [(0, -0.6), (300, 0.5), (0, -0.6), (500, 0.5)]
  calls.map(((cents, pan)) => Cue { sound: :bird, gain: 0.2, cents, pan })
}
