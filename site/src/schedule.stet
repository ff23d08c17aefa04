// When each sound starts, in seconds on the audio clock.

// A frame reports a drip a little after its pulse. Playing everything this many seconds late leaves
// room to put each drip back exactly on the beat.
const lead = 0.06

// `origin` is what the audio clock reads at a cue's time 0.
pub type Schedule { origin: F64 = 0.0, last_start: F64 = 0.0 }
  claim @last_start >= 0.0

pub fn Schedule.new() -> Schedule { Schedule {} }

pub fn Schedule.start_time(edit self, at_ms: Int, now: F64) -> F64 {
  // No sound overtakes an earlier one, or a filling vessel's note would be heard to fall.
  claim result >= old @last_start and @last_start == result

  // None is lost in the past, or put off for long.
  claim if 0.0 <= now <= 1e9 {
    now <= result and (result <= now + 0.13 or result == old @last_start)
  }

  // The beat is never moved for a sound that can be played on it.
  spec on_beat = old @origin + F64(at_ms) / 1000.0
  claim if now <= on_beat <= now + 0.12 and on_beat >= old @last_start {
    result == on_beat and identical(@origin, old @origin)
  }

  seconds = F64(at_ms) / 1000.0
  latest = now + 2.0 * lead
  var start = @origin + seconds
  if not (now <= start <= latest) {
    // A near miss moves the beat no further than it must, or the next sound could miss the other
    // way. After a pause, a stall or a jump, the two clocks are lined up afresh.
    nearest = if start < now { now } else { latest }
    start = if (nearest - start).abs() < 2.0 * lead { nearest } else { now + lead }
    @origin = start - seconds
  }

  if start > @last_start { @last_start = start }
  @last_start
}
