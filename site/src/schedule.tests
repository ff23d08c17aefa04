// Each pair is a cue's time, and the audio clock's when it's played. All are in milliseconds.
fn starts(played: [(Int, Int)]) -> List<Int> {
  var schedule = Schedule()
  played.map(((at_ms, now_ms)) => {
    (1000.0 * schedule.start_time(at_ms, F64(now_ms) / 1000.0)).round().to_int_clamped()
  })
}

test "drips that are reported unevenly are played evenly" {
  expect starts([(0, 1000), (150, 1165), (300, 1302)]) == [1060, 1210, 1360]
}

test "the beat is found again after a pause, and after a jump either way in the score" {
  expect starts([(0, 1000), (150, 9000), (300, 9160)]) == [1060, 9060, 9210]
  expect starts([(0, 1000), (50_000, 1100), (150, 1200), (300, 1360)]) == [1060, 1160, 1260, 1410]
}

test "two drips in one slow frame aren't played backward" {
  expect starts([(0, 240), (300, 490), (450, 490)]) == [300, 600, 600]
}

// At 12 frames a second, the second drip is noticed 70 ms after its pulse, and the others at once.
test "a drip that just misses its time is played at once, and sets the beat for the rest" {
  expect starts([(0, 1000), (750, 1820), (1500, 2500)]) == [1060, 1820, 2570]
}

type FrameMs = Int where 0 <= it <= 120

test "however late in its frame each drip is noticed, the beat slips by 60 ms at most, in all" (
  delays: List<FrameMs>,
) {
  played = starts(List.filled_by(delays.size, at => (at * 150, 1000 + at * 150 + delays[at])))
  var slip_ms = 0
  for at in 1..played.size { slip_ms += (played[at] - played[at - 1] - 150).abs() }
  expect slip_ms <= 60
}
