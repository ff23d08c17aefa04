import crc
import random { Rng }
import ./diary { Move }
import ./events { Event }
import ./night_code
import ./piece
import ./playthrough { Playthrough }
import ./presses { Errand }
import ./vessel
import ./weather { Weather }

fn any_move(tonight: Night, edit rng: Rng) -> Move {
  if rng.below(8) == 0 { :press(:errand(:tip)) } else { any_but_a_tip(tonight, edit rng) }
}

fn any_but_a_tip(tonight: Night, edit rng: Rng) -> Move {
  errand = [Errand.swap, :mend, :pour][rng.below(3)]
  match rng.below(8) {
    0 | 1 | 2 => :press(:step([-1, 1][rng.below(2)]))
    3 | 4 => :press(:errand(errand))
    5 => :go(rng.below(13), none)
    6 => :go(rng.below(13), errand)
    else => :go(tonight.walker.goal, none)
  }
}

// Where a walk is going to end isn't shown, and a diary knows that sooner than the player did.
fn look_alike(left: Night, right: Night) -> Bool {
  (left.elapsed_ms, left.attic, left.roof, left.waiting)
      == (right.elapsed_ms, right.attic, right.roof, right.waiting)
    and (left.walker.position(), left.walker.faces_left, left.walker.has_arrived())
      == (right.walker.position(), right.walker.faces_left, right.walker.has_arrived())
}

test "a replay is the night that was played, at every frame and note for note" (
  forecast: Weather,
  seed: u16,
) {
  set_time_limit(120s)
  var played = Playthrough(forecast, Int(seed) + 1), rng = random.new(seed)
  var heard = List<Event>(), seen = List<Night>()
  while not played.night.is_over() {
    // Several moves can come in one instant, with or without a frame between them.
    for _ in 0..[0, 1, 1, 2, 6][rng.below(5)] {
      heard.append(played.make(any_move(played.night, edit rng)))
      if rng.below(8) == 0 { heard.append(played.advance(0)) }
    }

    if played.night.elapsed_ms > 0 { seen.push(played.night) }
    heard.append(
      played.advance([1, 17, 150, 260, 1 + rng.below(250), 1 + rng.below(4000)][rng.below(6)])
    )
  }

  again = Replay(played.diary)
  expect again.events == heard and look_alike(again.morning, played.night)
  for moment in seen { expect look_alike(again.at(moment.elapsed_ms), moment) }
}

test "an errand that's done again in one instant is replayed as often as it was heard" {
  var played = Playthrough(:shower, 1), heard = List<Event>()
  for is_waiting in [false, true] {
    if is_waiting { _ = played.make(:press(:step(1))) }
    for _ in 0..4 { heard.append(played.make(:press(:errand(:swap)))) }
    heard.append(played.advance(290))
  }

  expect heard.map(event => event.at_ms) == [0, 0, 0, 0, 550, 550]
  expect Replay(played.diary).events.filter(event => event.at_ms < 600) == heard
}

test "midnight shows the vessels in their row, however soon one was lifted" {
  var played = Playthrough(:shower, 1)
  _ = played.make(:press(:errand(:swap)))
  again = Replay(played.diary)
  expect again.at(0) == Night(:shower, 1) and again.at(1).attic.held?.kind == :pot
}

test "entries that a diary puts after morning do nothing" {
  entries = [night_ms - 1, 1, 5].map(gap_ms => Entry { gap_ms, move: :press(:errand(:swap)) })
  again = Replay(Diary { weather: :shower, number: 1, entries })
  expect again.morning.attic.held?.kind == :pot and again.morning.waiting.is_empty()
}

fn fingerprint(parts: [Text]) -> Int { crc.crc32(0, parts.join(" ")) }

// These figures were taken before there was any tipping, and links to such nights have been sent.
test "a night with no tip has the link, the water, the score and the sounds that it always had" {
  set_time_limit(120s)
  var found = List<(Int, Int, Int, Int)>()
  for forecast in Weather.all {
    var played = Playthrough(forecast, 2027), rng = random.new(17)
    while not played.night.is_over() {
      _ = played.make(any_but_a_tip(played.night, edit rng))
      _ = played.advance([0, 17, 260, rng.below(1500)][rng.below(4)])
    }

    code = night_code.write(played.diary)
    again = Replay(night_code.read(code) else panic("it should read back"))
    water = again.morning.attic
    score = vessel.Kind.all.map(kind => piece.notes(again.events, kind))
    heard = piece.cues(again.events, 0, night_ms)
    found.push(
      (
        fingerprint([code]),
        fingerprint(water.spots.map(spot => "{spot.spilled}") + ["{water.poured}"]),
        fingerprint(score + [piece.spills(again.events)]),
        fingerprint(heard.map(cue => "{cue.at_ms} {cue.cents} {cue.gain.to_fixed(3)}")),
      )
    )
  }

  expect found == [
    (2182651573, 299107525, 3861028830, 4290343716),
    (4215917808, 1646730897, 1027833506, 194798051),
    (2783170122, 1435043894, 819698919, 2870650569),
  ]
}
