// The night as a piece of music: its notes on paper, and its sounds to play again.
import ./events { Event }
import ./mix { Cue }
import ./roof { bay_count }
import ./tempo { night_ms }
import ./vessel { Kind }

pub const width = 1200.0
pub const height = 190.0

pub fn x_at(ms: Int) -> F64 { width * F64(ms) / F64(night_ms) }

// The empty pail is at the bottom, and the full teacup at the top.
fn y_at(cents: Int) -> F64 { 160.0 - F64(cents - 1000) * 0.036 }

// An SVG path with a dot for each drop that this vessel caught.
pub fn notes(events: [Event], kind: Kind) -> Text {
  var path = ""
  for event in events {
    if event.what is :landed(:caught(item)) and item.kind == kind {
      path.add("M{x_at(event.at_ms).to_fixed(1)} {y_at(item.pitch()).to_fixed(1)}h0")
    }
  }

  path
}

// An SVG path with a tick along the bottom for each drop that reached the floor.
pub fn spills(events: [Event]) -> Text {
  spilled = events.filter(event => event.drops_spilled() > 0)
  spilled
    .map(event => "M{x_at(event.at_ms).to_fixed(1)} 174v9".repeat(event.drops_spilled()))
    .join("")
}

// What's heard from the middle of the attic, from `from_ms` until just before `to_ms`.
pub fn cues(events: [Event], from_ms: Int, to_ms: Int) -> List<Cue> {
  due = events.filter(event => from_ms <= event.at_ms < to_ms)
  mix.wind(from_ms, to_ms) + due.flat_map(event => mix.cues(event, F64(bay_count - 1) / 2.0))
}
