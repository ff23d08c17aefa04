// Each night has to be winnable, and the next one harder. A simple player checks that, who stops to
// think before every errand.
import ./night { Night }
import ./presses { Errand }
import ./roof { bay_count }
import ./verdict

const thinking_ms = 700

fn run(edit tonight: Night, bay: Bay, errand: Errand) {
  _ = tonight.advance(thinking_ms)
  tonight.walk_to(bay)
  tonight.ask(errand)
  _ = tonight.advance(0)
  while not (tonight.walker.has_arrived() or tonight.is_over()) { _ = tonight.advance(50) }
}

// Where the water is coming down, with a bay repeated for each leak that feeds it.
fn outlets(tonight: Night) -> List<Int> {
  leaks = bays().filter(bay => tonight.roof.boards[bay] != :sound)
  leaks.map(bay => Int(tonight.roof.outlet(bay)))
}

fn bays() -> List<Int> { List.filled_by(bay_count, bay => bay) }

fn do_next_job(edit tonight: Night) {
  wet = outlets(tonight)
  vessels = tonight.attic.spots.map(spot => spot.vessel)
  spares = bays().filter(bay => not wet.has(bay) and vessels[bay] is not none)
  for bay in wet.filter(bay => vessels[bay] is none) {
    if spares.max_by(spare => vessels[spare]?.kind.capacity() else 0) is some(spare) {
      run(edit tonight, spare, :swap)
      return run(edit tonight, bay, :swap)
    }

    if tonight.roof.can_patch(bay) { return run(edit tonight, bay, :mend) }
  }

  fullest = wet.max_by(bay => vessels[bay]?.fullness() else 0.0)
  if fullest is some(bay) and vessels[bay] is some(item) and item.is_nearly_full() {
    for errand in [Errand.swap, Errand.pour, Errand.swap] { run(edit tonight, bay, errand) }
  }

  _ = tonight.advance(300)
}

fn average_percent(forecast: Weather) -> Int {
  percents = List.filled_by(20, seed => {
    var tonight = Night(forecast, seed)
    while not tonight.is_over() { do_next_job(edit tonight) }
    Int(verdict.percent_kept_off_floor(tonight.attic))
  })

  percents.sum() / percents.size
}

test "a simple player catches most of any storm, and less of each worse one" {
  (shower, downpour) = (average_percent(:shower), average_percent(:downpour))
  expect shower >= 90 and shower > downpour > average_percent(:gale) >= 60
}
