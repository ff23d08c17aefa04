// A night that's being played, and the diary that's kept of it.
import ./choice { NightNumber }
import ./diary { Diary, Entry, Move }
import ./events { Event }
import ./mix
import ./night { Night }
import ./walker { Walker }
import ./weather { Weather }

pub type Playthrough {
  pub readonly night: Night,
  pub readonly diary: Diary,
  // When the diary's last entry was made, and whether all that it did was begin a walk.
  written_ms: Int = 0,
  wrote_a_walk: Bool = false,
}
  claim @night.weather == @diary.weather
  claim @diary.entries.sum(entry => entry.gap_ms) == @written_ms <= @night.elapsed_ms
  claim every method {
    @diary.number == old @diary.number and @diary.weather == old @diary.weather
  }
  claim every method except [make] { @diary == old @diary }

pub fn Playthrough.new(weather: Weather, number: NightNumber) -> Playthrough {
  Playthrough { night: Night(weather, number), diary: Diary { weather, number } }
}

// This and `make` return the events that are heard.
pub fn Playthrough.advance(edit self, ms: Int) -> List<Event> {
  mix.without_repeats(@night.advance(ms))
}

// A held key makes dozens of moves a second, and a link has no room for them all. So a move that
// changes nothing isn't written down, and a walk that's drawn out stays one entry.
pub fn Playthrough.make(edit self, move: Move) -> List<Event> {
  claim @diary.entries.size <= old @diary.entries.size + 1

  if @night.is_over() { return [] }
  (before, was_waiting) = (@night.walker, not @night.waiting.is_empty())
  events = diary.make(edit @night, move)

  // A move counts as a walk if it did no errand, and left nothing waiting.
  is_a_walk = events.is_empty() and @night.waiting.is_empty()
  draws_out_the_last = is_a_walk and @wrote_a_walk and goes_on(before, @night.walker)
  changed_nothing = is_a_walk and not was_waiting and @night.walker.goal == before.goal
  if draws_out_the_last {
    @diary.entries[@diary.entries.size - 1].move = :go(@night.walker.goal, none)
  } else if not changed_nothing {
    @diary.entries.push(Entry { gap_ms: @night.elapsed_ms - @written_ms, move })
    (@written_ms, @wrote_a_walk) = (@night.elapsed_ms, is_a_walk)
  }

  mix.without_repeats(events)
}

// The walker was on their way, and still is, in the same direction.
fn goes_on(before: Walker, after: Walker) -> Bool {
  not before.has_arrived() and not after.has_arrived() and before.faces_left == after.faces_left
}
