// Which sounds an event makes, and how high, how loud and from which side they're heard.
import ./account
import ./events { Event }
import ./roof { bay_count }
import ./sounds { Sound }
import ./storm
import ./tempo { bar_ms, night_ms }
import ./vessel { Vessel }

// The wind hums A, F, C and G under the drips, for two bars each.
const wind_cents = [0, -400, 300, -200]
const wind_ms = 2 * bar_ms

// `cents` raises the sound above its own pitch, and `pan` goes from -1 on the left to 1 on the
// right.
pub data Cue { sound: Sound, gain: F64, cents: Int = 0, pan: F64 = 0.0, at_ms: Int = 0 }

// How an event sounds to someone at `position`, which is in bays.
pub fn cues(event: Event, position: F64) -> List<Cue> {
  // A vessel that's struck rings once, in its own voice, at the pitch of its level. Its samples are
  // made at the empty one's pitch.
  claim result.count(cue => cue.sound is :ring(_)) == if struck(event) is none { 0 } else { 1 }
  claim every cue in result {
    if cue.sound is :ring(kind) {
      struck(event) is some(item)
        and item.kind == kind
        and Vessel { kind }.pitch() + cue.cents == item.pitch()
    }
  }

  // Each warning is given when it's true, and only then.
  claim has_sound(result, :gulp)
    == (event.what is :landed(:caught(item)) and 4 * item.level >= 3 * item.kind.capacity())
  claim has_sound(result, :splash)
    == (event.what is :landed(:overflowed(_)) or (event.what is :tipped(tip) and tip.spilled > 0))
  claim if event.what is :landed(impact) { has_sound(result, :tap) == (impact == :missed) }

  // A tip sloshes once, and is never taken for a pour.
  claim result.count(cue => cue.sound == :slosh) == if event.what is :tipped(_) { 1 } else { 0 }
  claim has_sound(result, :pour) == (event.what is :poured(_))

  // From anywhere in the attic, every sound can be heard, on its own side and at its own time.
  claim every cue in result { cue.at_ms == event.at_ms }
  claim if 0.0 <= position <= F64(bay_count) {
    every cue in result {
      0.05 <= cue.gain <= 1.0 and points_to(cue.pan, F64(event.bay) - position)
    }
  }

  offset = F64(event.bay) - position

  // The pan changes fastest near the listener, so that even one bay's distance can be heard.
  pan = offset / (offset.abs() + 1.5)
  nearness = 1.0 / (1.0 + 0.14 * offset.abs())
  sources(event).map(cue => Cue { ..cue, gain: cue.gain * nearness, pan, at_ms: event.at_ms })
}

spec fn struck(event: Event) -> Vessel? {
  match event.what {
    :landed(:caught(item) | :overflowed(item)) | :lifted(item) | :set_down(item) => item
    :tipped(tip) => tip.into
    else => none
  }
}

spec fn has_sound(heard: [Cue], sound: Sound) -> Bool {
  any cue in heard { cue.sound == sound }
}

spec fn points_to(pan: F64, offset: F64) -> Bool {
  if offset <= -0.5 { return -1.0 <= pan <= -0.2 }
  if offset >= 0.5 { return 0.2 <= pan <= 1.0 }
  pan.abs() <= 0.35
}

// Whatever strikes a vessel, and wherever it's heard from, the fuller it is the higher it rings.
pub proof fn fuller_rings_higher(first: Event, second: Event, here: F64, there: F64) {
  require struck(first) is some(lower)
    and struck(second) is some(higher)
    and lower.kind == higher.kind
    and lower.level < higher.level
  claim every low in cues(first, here) {
    every high in cues(second, there) {
      if low.sound is :ring(_) and high.sound is :ring(_) {
        low.sound == high.sound and low.cents < high.cents
      }
    }
  }
}

// Waiting presses can do one errand many times in an instant, and its sounds would add up to a
// bang. This keeps just the last of those, and every drip and spill.
pub fn without_repeats(events: [Event]) -> List<Event> {
  claim every event in events { result.has(event) }
  claim result.filter(is_drip) == events.filter(is_drip)
  claim every bay in 0..bay_count {
    account.spilled_in(bay, result) == account.spilled_in(bay, events)
  }

  var kept = List<Event>()
  for at, event in events {
    invariant every other in events { kept.has(other) or events[at..].has(other) }

    if is_drip(event) or event.drops_spilled() > 0 or not events[at + 1..].has(event) {
      kept.push(event)
    }
  }

  kept
}

fn is_drip(event: Event) -> Bool { event.what is :landed(_) }

fn sources(event: Event) -> List<Cue> {
  match event.what {
    :landed(:caught(item)) if item.is_nearly_full() => [ring(item, 0.7), effect(:gulp, 0.5)]
    :landed(:caught(item)) => [ring(item, 0.7)]
    :landed(:overflowed(item)) => [ring(item, 0.4), effect(:splash, 0.7)]
    // Each floorboard has a knock of its own, so that two leaks can be told apart.
    :landed(:missed) => [Cue { sound: :tap, gain: 0.9, cents: event.bay * 5 % 13 * 60 }]
    :lifted(item) => [ring(item, 0.25)]
    :set_down(item) => [ring(item, 0.3), effect(:tap, 0.3)]
    :poured(_) => [effect(:pour, 0.7)]
    :tipped(tip) if tip.spilled > 0 => [
      effect(:slosh, 0.6),
      ring(tip.into, 0.5),
      effect(:splash, 0.7),
    ]
    :tipped(tip) => [effect(:slosh, 0.6), ring(tip.into, 0.5)]
    :patched(_) => [effect(:hammer, 0.7)]
    :pried_off => [effect(:creak, 0.5)]
    :cracked => [effect(:thunder, 0.8)]
    :refused(_) => []
  }
}

fn effect(sound: Sound, gain: F64) -> Cue { Cue { sound, gain } }

fn ring(item: Vessel, gain: F64) -> Cue {
  Cue { sound: :ring(item.kind), gain, cents: item.pitch() - Vessel { kind: item.kind }.pitch() }
}

// The wind's notes that begin at `from_ms` or later, and before `to_ms`.
pub fn wind(from_ms: Int, to_ms: Int) -> List<Cue> {
  var notes = List<Cue>()
  for index in from_ms.ceil_div(wind_ms)..min(to_ms, night_ms).ceil_div(wind_ms) {
    cents = wind_cents[index % wind_cents.size]
    notes.push(Cue { sound: :hum, gain: 0.07, cents, at_ms: index * wind_ms })
  }

  notes
}

pub fn rain_gain(at_ms: Int) -> F64 {
  strength = storm.strength(at_ms / bar_ms)
  if strength == 0 { 0.0 } else { 0.08 + 0.04 * F64(strength) }
}

// Two birds answer each other.
pub fn birdsong() -> List<Cue> {
  calls = [(0, -0.6), (300, 0.5), (0, -0.6), (500, 0.5)]
  calls.map(((cents, pan)) => Cue { sound: :bird, gain: 0.2, cents, pan })
}
