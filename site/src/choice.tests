fn read(typed: Str) -> NightNumber? {
  var choice = Choice(:gale, 5)
  choice.set_typed(typed)
  choice.number()
}

expect [read("1"), read("999999"), read(" 42 "), read("007")] == [1, 999_999, 42, 7]

test "nothing else is a night's number" {
  typed = each("0", "1000000", "-3", "+3", "1.5", "1e3", "1 2", "rain", "", "99999999999999999999")
  expect read(typed) is none
}
