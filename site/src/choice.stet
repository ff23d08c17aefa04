// Which night has been chosen on the first screen.
import ./verdict { Percent }
import ./weather { Weather }

pub const highest_number = 999_999

// It's the seed that the leaks are drawn from.
pub type NightNumber = Int where 1 <= it <= highest_number

// `typed` is what's in the number's field, which may not be a number, and `target` is the
// percentage to beat.
pub type Choice {
  pub readonly weather: Weather,
  pub readonly typed: Text,
  pub readonly target: Percent?,
}
  // A target lasts just as long as the storm and the number stay the same.
  claim every method {
    @target
      == if @weather == old @weather and @number() == old @number() { old @target } else { none }
  }

pub fn Choice.new(weather: Weather, number: NightNumber, target: Percent? = none) -> Choice {
  claim result.weather == weather and result.target == target

  Choice { weather, typed: "{number}", target }
}

pub fn Choice.number(self) -> NightNumber? { NightNumber.of(try @typed.trim().parse_digits(10)) }

pub fn Choice.set_weather(edit self, weather: Weather) {
  claim @weather == weather and @typed == old @typed

  if weather != @weather { @target = none }
  @weather = weather
}

pub fn Choice.set_typed(edit self, typed: Str) {
  claim @typed == typed and @weather == old @weather

  before = @number()
  @typed = typed
  if @number() != before { @target = none }
}
