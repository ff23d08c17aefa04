// Which night has been chosen on the first screen.
import ./weather { Weather }

pub const highest_number = 999_999

// It's the seed that the leaks are drawn from.
pub type NightNumber = Int where 1 <= it <= highest_number

// `typed` is what's in the number's field, which may not be a number.
pub type Choice { pub readonly weather: Weather, pub readonly typed: Text }

pub fn Choice.new(weather: Weather, number: NightNumber) -> Choice {
  Choice { weather, typed: "{number}" }
}

pub fn Choice.number(self) -> NightNumber? { NightNumber.of(try @typed.trim().parse_digits(10)) }

pub fn Choice.set_weather(edit self, weather: Weather) {
  claim @weather == weather and @typed == old @typed

  @weather = weather
}

pub fn Choice.set_typed(edit self, typed: Str) {
  claim @typed == typed and @weather == old @weather

  @typed = typed
}
