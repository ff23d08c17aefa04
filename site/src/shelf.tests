data Result { weather: Weather, percent: Percent } where percent < 4

// Pruning one night at a time has to leave what a look back over all of them would.
test "the latest ten are kept, and each storm's first to reach its best" (results: List<Result>) {
  var shelf = List<PastNight>(), bests = Map<Weather, Int>()
  for serial, result in results {
    diary = Diary { weather: result.weather, number: 1 }
    past = PastNight {
      key: "",
      serial: u32(serial),
      played_at: Clock.now(),
      diary,
      percent: result.percent,
    }

    shelf = kept([past] + shelf)
    best = bests.get_or_insert(result.weather, serial)
    if result.percent > results[best].percent { bests[result.weather] = serial }
  }

  serials = List.filled_by(results.size, serial => serial).reversed()
  expect shelf.map(past => Int(past.serial))
    == serials.filter(serial => serial >= results.size - 10 or bests.values().has(serial))
  for at, past in shelf {
    expect is_driest(shelf, at) == bests.values().has(past.serial)
  }
}
