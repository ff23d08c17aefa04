import ./attic { Tip }
import ./events { Event }
import ./vessel { Vessel }

fn drips() -> List<Event> {
  [
    Event { at_ms: 14_400, bay: 1, what: :landed(:caught(Vessel { kind: :pail, level: 12 })) },
    Event { at_ms: 28_800, bay: 2, what: :landed(:caught(Vessel { kind: :cup, level: 24 })) },
    Event { at_ms: 43_200, bay: 2, what: :landed(:overflowed(Vessel { kind: :cup, level: 24 })) },
    Event { at_ms: 86_400, bay: 9, what: :landed(:missed) },
  ]
}

test "each drop is written once, at its time and its pitch" {
  expect notes(drips(), :pail) == "M100.0 152.8h0"
  expect notes(drips(), :cup) == "M200.0 12.4h0"
  expect notes(drips(), :jar) == ""
  expect spills(drips()) == "M300.0 174v9M600.0 174v9"
}

test "tipped water has no dots, and a tick only for each drop that ran over" {
  (from, into) = (Vessel { kind: :pot, level: 20 }, Vessel { kind: :cup, level: 24 })
  spilled = each(0, 3)
  events = [Event { at_ms: 14_400, bay: 1, what: :tipped(Tip { from, into, spilled }) }]
  expect Kind.all.all(kind => notes(events, kind) == "")
  expect spills(events) == "M100.0 174v9".repeat(spilled)
}

test "a drip on the boundary between two frames is played once" {
  played = cues(drips(), 86_000, 86_400) + cues(drips(), 86_400, 87_000)
  expect played.count(cue => cue.sound == :tap) == 1
}

test "the score is played with the night's own notes, from the middle of the attic" {
  played = cues(drips(), 0, night_ms).filter(cue => cue.sound is :ring(_) | :tap)
  expect played.map(cue => cue.sound) == [:ring(:pail), :ring(:cup), :ring(:cup), :tap]
  expect played[..3].map(cue => cue.cents) == [200, 2000, 2000]
  expect played.map(cue => cue.pan.to_fixed(2)) == ["-0.77", "-0.73", "-0.73", "0.67"]
}
