// The night keeps musical time: sixteen pulses to a bar, at 100 beats a minute.

pub const pulse_ms = 150
pub const pulses_per_bar = 16
pub const bar_ms = pulse_ms * pulses_per_bar
pub const hour_ms = 12 * bar_ms
pub const night_ms = 6 * hour_ms

// What the clock downstairs says. It starts at midnight, and gains five minutes with each bar.
pub fn clock_time(elapsed_ms: Int) -> Text {
  hour = elapsed_ms / hour_ms
  minutes = elapsed_ms % hour_ms / bar_ms * 5
  "{if hour == 0 { 12 } else { hour }}:{minutes.zero_pad(2)}"
}

expect [0, 2399, 2400, 31_200, night_ms].map(clock_time)
  == ["12:00", "12:00", "12:05", "1:05", "6:00"]
