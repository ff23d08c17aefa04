// The night that's being played. Each event goes from here to the picture, the sound and the words.
import ./choice { NightNumber }
import ./diary { Move }
import ./events { Event }
import ./narrator
import ./playthrough { Playthrough }
import ./soundtrack
import ./weather { Weather }

// An event leaves a trace in the picture for up to this long.
pub const recent_ms = 1000

pub var current = before_the_storm(:shower)
pub live tonight = @current.night
pub var recent: List<Event> = []

// What the first screen shows. It has no leaks yet, so any number will do.
fn before_the_storm(forecast: Weather) -> Playthrough { Playthrough(forecast, 1) }

// Leaves nothing of the last night.
pub fn reset(forecast: Weather) {
  @current = before_the_storm(forecast)
  @recent = []
  narrator.forget()
}

pub fn begin(forecast: Weather, number: NightNumber) { @current = Playthrough(forecast, number) }

pub fn make(move: Move) { report(@current.make(move)) }

pub fn advance(ms: Int) {
  then_ms = @tonight.elapsed_ms
  happened = @current.advance(ms)
  soundtrack.play_wind(then_ms, @tonight.elapsed_ms)
  report(happened)
}

fn report(happened: [Event]) {
  now_ms = @tonight.elapsed_ms
  @recent = @recent.filter(event => now_ms - event.at_ms < recent_ms) + happened
  soundtrack.play(happened, @tonight.walker.position())
  narrator.tell(happened, @tonight)
}
