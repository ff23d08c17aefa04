import ./attic { Impact, Tip }
import ./events { Event }

fn drip(bay: Int, impact: Impact) -> Event { Event { at_ms: 300, bay, what: :landed(impact) } }

fn sounds_of(impact: Impact) -> List<Sound> { cues(drip(3, impact), 3.0).map(cue => cue.sound) }

test "the ear can tell room to spare, nearly full, running over and the floor" {
  expect sounds_of(:caught(Vessel { kind: :jar, level: 29 })) == [:ring(:jar)]
  expect sounds_of(:caught(Vessel { kind: :jar, level: 30 })) == [:ring(:jar), :gulp]
  expect sounds_of(:overflowed(Vessel { kind: :jar, level: 40 })) == [:ring(:jar), :splash]
  expect sounds_of(:missed) == [:tap]
}

fn tip(spilled: Size) -> Event {
  (from, into) = (Vessel { kind: :pot, level: 20 }, Vessel { kind: :cup, level: 24 })
  Event { at_ms: 300, bay: 3, what: :tipped(Tip { from, into, spilled }) }
}

test "a tip sloshes and rings the standing vessel, and splashes once if it runs over" {
  expect cues(tip(0), 3.0).map(cue => (cue.sound, cue.cents)) == [(:slosh, 0), (:ring(:cup), 2000)]
  expect cues(tip(9), 3.0).map(cue => cue.sound) == [:slosh, :ring(:cup), :splash]
}

test "a tip that's repeated within an instant is heard once, unless it spills" {
  expect without_repeats([tip(0), tip(9), tip(0), tip(9)]) == [tip(9), tip(0), tip(9)]
}

test "a drip gets louder and nearer the middle with each step toward it" {
  for position in 0..9 {
    far = cues(drip(9, :missed), F64(position))[0]
    near = cues(drip(9, :missed), F64(position + 1))[0]
    expect 0.0 <= near.pan < far.pan < 1.0 and near.gain > far.gain
  }

  expect cues(drip(9, :missed), 10.0)[0].pan == -0.4
}

test "each of the wind's notes begins once, wherever the frames fall" {
  notes = wind(0, 0) + wind(0, 4800) + wind(4800, 4801) + wind(4801, 10_000)
  expect notes.map(cue => (cue.at_ms, cue.cents)) == [(0, 0), (4800, -400), (9600, 300)]
}
