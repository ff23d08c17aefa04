// Where and when the roof gives way, and the rhythm in which each leak lets in the rain.
import random { Rng }
import ./roof { Bay, bay_count }
import ./tempo { pulses_per_bar }
import ./weather { Weather }

// Each character is a pulse, and a digit is a drop that comes once the storm is that strong. Some
// aren't a bar long, so they drift against the others.
const rhythms: List<Text> = [
  "1.....1.....1.3.",
  "....1..3..2.1...",
  "..1...2...1...3.",
  "1..1..2...3.....",
  "...1.3...2..",
  ".3.....1.2....1.",
  "..2..1..3..1.....1..",
  "1...2...3...",
  "........1.3..2.1",
]

// The leaks open one by one, evenly, and all before this bar.
const all_open_bar = 42

pub data Leak { bay: Bay, first_pulse: Int, rhythm: Text } where rhythm.size > 0

// The storm builds until half past three, and eases after five. The last bar is dry, so that the
// rafters have drained by morning.
pub table strength(bar: Int) -> Int {
  0..=23  => 1
  24..=41 => 2
  42..=59 => 3
  60..=65 => 2
  66..=70 => 1
  else    => 0
}

// Every leak is on a slope, so that any of them can be patched.
pub fn plan_leaks(weather: Weather, edit rng: Rng) -> List<Leak> {
  rafters = weather.roof()
  var slopes = List<Bay>()
  for bay in 0..bay_count {
    if rafters.downhill(bay) is not none { slopes.push(bay) }
  }

  rng.shuffle(edit slopes)

  // The first leak is out in the dark, beyond the vessels, so that the night begins with listening.
  far = slopes.find_where(bay => (bay - weather.window).abs() > 2) else panic("the roof is flat")
  slopes.swap(0, far)

  List.filled_by(weather.leak_count, index => {
    bar = 1 + index * (all_open_bar - 1) / weather.leak_count
    Leak { bay: slopes[index], first_pulse: bar * pulses_per_bar, rhythm: rhythms[index] }
  })
}

pub fn Leak.drips_on(self, pulse: Int) -> Bool {
  claim never panics

  needed = @rhythm[pulse.floor_mod(@rhythm.size)].to_digit(10) else return false
  pulse >= @first_pulse and strength(pulse / pulses_per_bar) >= needed
}
