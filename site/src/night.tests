// The night off the page, with its errands and its queue. errands.tests and queue.tests have those
// on the page.
import ./attic { Tip }
import ./events { Event, Happening }
import ./presses { Errand, Press }

// A shower whose first leak has just cracked open, and that leak's bay.
fn first_crack() -> (Night, Bay) {
  var night = Night(:shower, 1)
  [crack] = night.advance(600) else panic("the roof should crack once")
  (night, crack.bay)
}

// Walks to a bay and runs an errand there.
fn go(edit night: Night, bay: Bay, errand: Errand) -> Happening {
  night.walk_to(bay)
  while not night.walker.has_arrived() { _ = night.advance(10) }
  night.ask(errand)
  night.advance(0)[0].what
}

test "the first leak's drops land in a three, three, two rhythm" {
  var (night, _) = first_crack()
  expect night.advance(5000).map(event => event.at_ms) == [2850, 3750, 4650, 5250]
}

test "a pot that's carried to the leak catches it, and is emptied at the window" {
  var (night, leak) = first_crack()
  expect go(edit night, 6, :swap) == :lifted(Vessel { kind: :pot })
  _ = go(edit night, leak, :swap)
  _ = night.advance(5000 - night.elapsed_ms)
  expect go(edit night, leak, :swap) == :lifted(Vessel { kind: :pot, level: 3 })
  night.ask(:pour)
  expect night.advance(100).is_empty() and night.attic.poured == 0
  expect night.advance(2000).any(event => event.bay == 6 and event.what is :poured(_))
  expect night.attic.poured == 3
}

test "turning back on the way to the window pours nothing" {
  var (night, leak) = first_crack()
  _ = go(edit night, 6, :swap)
  _ = go(edit night, leak, :swap)
  _ = night.advance(5000)
  _ = go(edit night, leak, :swap)
  night.ask(:pour)
  _ = night.advance(100)
  night.walk_to(leak)
  _ = night.advance(3000)
  expect night.attic.poured == 0
}

test "each errand that can't be done says why" {
  var (night, _) = first_crack()
  expect go(edit night, 6, :pour) == :refused(:nothing_to_pour)
  expect go(edit night, 6, :tip) == :refused(:nothing_to_tip)
  expect go(edit night, 6, :mend) == :refused(:no_hole)
  expect go(edit night, 0, :swap) == :refused(:nothing_to_lift)
  expect go(edit night, 0, :mend) == :refused(:low_point)
  _ = night.advance(100_000)
  bays = night.leaks.map(leak => leak.bay)
  for bay in bays[..2] { expect go(edit night, bay, :mend) is :patched(_) }
  expect go(edit night, bays[2], :mend) == :refused(:no_patches)
  expect go(edit night, bays[0], :mend) == :pried_off
}

test "the frame rate doesn't change what happens" (weather: Weather, seed: u16) {
  var smooth = Night(weather, seed), sudden = Night(weather, seed), events = List<Event>()
  for _ in 0..2000 { events.append(smooth.advance(17)) }
  expect events == sudden.advance(34_000)
}

test "nothing happens after morning" {
  var night = Night(:gale, 1)
  _ = night.advance(1_000_000)
  night.ask(:swap)
  expect night.elapsed_ms == 172_800 and night.advance(1000).is_empty()
}

test "morning drops what's still waiting" {
  var night = Night(:shower, 1)
  _ = night.advance(night_ms - 300)
  for press in [Press.step(1), :errand(:swap), :step(1), :errand(:swap)] {
    _ = make(edit night, press)
  }

  _ = night.advance(1000)
  expect night.attic.held?.kind == :jar and night.waiting.is_empty()
}

data Move { bay: Bay, errand: Errand, tenths: u8 }

test "however it's played, the tally matches what was heard" (
  weather: Weather,
  seed: u16,
  moves: List<Move>,
) {
  var night = Night(weather, seed), events = List<Event>()
  for move in moves {
    night.walk_to(move.bay)
    night.ask(move.errand)
    events.append(night.advance(Int(move.tenths) * 100))
  }

  events.append(night.advance(night_ms))
  pours = events.filter(event => event.what is :poured(_))
  poured = pours.sum(event => if event.what is :poured(vessel) { vessel.level } else { 0 })
  caught = events.count(event => event.what is :landed(:caught(_)))
  on_floor = events.count(event => event.what is :landed(:missed | :overflowed(_)))
  run_over = events.sum(event => if event.what is :tipped(tip) { tip.spilled } else { 0 })
  expect night.attic.tally() == attic.Tally {
    on_roof: 0,
    in_vessels: caught - poured - run_over,
    on_floor: on_floor + run_over,
    poured,
  }

  expect pours.all(event => event.bay == weather.window)
  expect night.attic.spots.count(spot => spot.vessel is not none)
    == (if night.attic.held is none { 5 } else { 4 })
}

// The totals were worked out from the rhythms, apart from this code.
test "each storm lets in its own number of drops, wherever its leaks are" (seed: u16) {
  totals = Weather.all.map(forecast => {
    var night = Night(forecast, seed)
    _ = night.advance(night_ms)
    night.attic.rained
  })

  expect totals == [701, 1163, 1464]
}

fn make(edit night: Night, press: Press) -> List<Event> {
  match press {
    :step(side) => night.step(side)
    :errand(errand) => night.ask(errand)
  }

  night.advance(0)
}

// Someone has just lifted the pot, with water in it, from under a leak that's still dripping.
fn carrying_water() -> Night {
  var (night, leak) = first_crack()
  _ = go(edit night, 6, :swap)
  _ = go(edit night, leak, :swap)
  _ = night.advance(5000)
  _ = go(edit night, leak, :swap)
  night
}

test "a tip needs a vessel in its own bay, and under the window it pours nothing away" {
  var night = carrying_water()
  from = night.attic.held else panic("the pot is carried")
  expect go(edit night, 9, :tip) == :refused(:nothing_to_tip_into) and night.attic.held == from
  _ = go(edit night, 9, :swap)
  _ = go(edit night, 8, :swap)
  _ = go(edit night, 6, :swap)
  _ = go(edit night, 9, :swap)
  into = Vessel { kind: :pail, level: from.level }
  expect go(edit night, 6, :tip) == :tipped(Tip { from, into, spilled: 0 })
  expect night.attic.poured == 0 and night.attic.spots[6].vessel == into
  expect go(edit night, 9, :tip) == :refused(:nothing_to_tip)
}

type Presses = List<Press> where it.size <= 30

// The patient player makes each press in the very millisecond that the last one is finished.
test "presses made in a rush do just what they would if each had waited for the last" (
  bay: Bay,
  first: Errand,
  rest: Presses,
  frame_ms: u8,
) {
  var hasty = carrying_water()
  hasty.walk_to(if bay == hasty.walker.goal { bay + 1 } else { bay })
  var patient = copy hasty, rushed = List<Event>(), waited = List<Event>()
  for press in [Press.errand(first)] + rest {
    rushed.append(make(edit hasty, press))
    while not patient.walker.has_arrived() { waited.append(patient.advance(1)) }
    waited.append(make(edit patient, press))
  }

  waited.append(patient.advance(2000))
  while hasty.elapsed_ms < patient.elapsed_ms {
    rushed.append(hasty.advance(min(Int(frame_ms) + 1, patient.elapsed_ms - hasty.elapsed_ms)))
  }

  expect rushed == waited
  expect hasty == patient
}

test "a night's number has the leaks that it has always had" {
  (number, bays) = each((1, [11, 7, 3, 2]), (999_999, [10, 7, 5, 3]))
  var night = Night(:shower, number)
  cracks = night.advance(night_ms).filter(event => event.what == :cracked)
  expect cracks.map(event => Int(event.bay)) == bays
}
