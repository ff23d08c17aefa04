import random

fn drips_in_bar(leak: Leak, bar: Int) -> List<Int> {
  List.filled_by(16, pulse => pulse).filter(pulse => leak.drips_on(bar * 16 + pulse))
}

test "a leak keeps its rhythm, and fills it in as the storm grows" {
  leak = Leak { bay: 2, first_pulse: 32, rhythm: "....1..3..2.1..." }
  expect drips_in_bar(leak, 1).is_empty()
  expect drips_in_bar(leak, 2) == [4, 12]
  expect drips_in_bar(leak, 30) == [4, 10, 12]
  expect drips_in_bar(leak, 50) == [4, 7, 10, 12]
  expect drips_in_bar(leak, 71).is_empty()
}

test "each leak has a bay of its own, on a slope" (weather: Weather, seed: u32) {
  var rng = random.new(seed)
  leaks = plan_leaks(weather, edit rng)
  expect Set.of(leaks.map(leak => leak.bay)).size == weather.leak_count
  expect leaks.all(leak => weather.roof().downhill(leak.bay) is not none)
}

test "a shower's four leaks open ten bars apart" {
  var rng = random.new(1)
  expect plan_leaks(:shower, edit rng).map(leak => leak.first_pulse / 16) == [1, 11, 21, 31]
}

test "the first leak is at least three bays from the window" (weather: Weather, seed: u32) {
  var rng = random.new(seed)
  expect (plan_leaks(weather, edit rng)[0].bay - weather.window).abs() >= 3
}
