// The parts from which every sound is built, a sample at a time.
import math { tau }

pub const sample_rate = 44_100

// `wave` gives the sample at a time, in seconds. The end is faded, so that it doesn't click.
pub fn render(seconds: F64, wave: fn(F64) -> F64) -> List<F32> {
  rate = F64(sample_rate)
  List.filled_by((seconds * rate).to_int_clamped(0), index => {
    time = F64(index) / rate
    F32(wave(time) * min(1.0, (seconds - time) / 0.02))
  })
}

// The frequency of a pitch that's given in cents above the low A.
pub fn hertz(cents: Int) -> F64 { 110.0 * (F64(cents) / 1200.0).exp2() }

pub fn sine(frequency: F64, time: F64) -> F64 { (tau * frequency * time).sin() }

// The loudness of something that's struck at time 0, and dies away.
pub fn strike(time: F64, decay: F64) -> F64 {
  if time < 0.0 { 0.0 } else { min(time / 0.0015, 1.0) * (-time / decay).exp() }
}

// A bubble's note slides upward as it nears the surface, which is what makes water sound wet.
pub fn bubble(frequency: F64, time: F64, decay: F64) -> F64 {
  sine(frequency * (1.0 + 0.16 * time / decay), time) * strike(time, decay)
}

// The same noise on every run. It has a generator of its own, since a browser is slow at the 64-bit
// arithmetic of a better one.
pub type Noise { state: Int, smoothed: F64 = 0.0, twice_smoothed: F64 = 0.0 }

pub fn Noise.new(seed: u16) -> Noise { Noise { state: 19_937 * (Int(seed) + 1) } }

// From -1 to 1.
pub fn Noise.white(edit self) -> F64 {
  @state = @state * 48_271 % 2_147_483_647
  F64(@state) / 1_073_741_824.0 - 1.0
}

// Noise with little in it above `cutoff` hertz, and about as loud whatever that is.
pub fn Noise.below(edit self, cutoff: F64) -> F64 {
  share = min(tau * cutoff / F64(sample_rate), 1.0)
  fresh = @white()
  @smoothed += (fresh - @smoothed) * share
  @twice_smoothed += (@smoothed - @twice_smoothed) * share
  @twice_smoothed / share.sqrt()
}
