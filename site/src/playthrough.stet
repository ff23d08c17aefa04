// A night that's being played, and the diary that's kept of it.
import ./choice { NightNumber }
import ./diary { Diary, Entry, Move }
import ./mix
import ./night { Event, Night }
import ./walker { Walker }
import ./weather { Weather }

// `written_ms` is the time of the diary's last entry.
pub type Playthrough { pub readonly night: Night, pub readonly diary: Diary, written_ms: Int = 0 }

pub fn Playthrough.new(weather: Weather, number: NightNumber) -> Playthrough {
  Playthrough { night: Night(weather, number), diary: Diary { weather, number } }
}

// This and `make` return the events that are heard.
pub fn Playthrough.advance(edit self, ms: Int) -> List<Event> {
  mix.without_repeats(@night.advance(ms))
}

// A held key makes dozens of moves a second, and a link has no room for them all. So a move that
// changes nothing isn't written down, and a walk that's drawn out stays one entry.
pub fn Playthrough.make(edit self, move: Move) -> List<Event> {
  if @night.is_over() { return [] }
  (before, was_waiting) = (@night.walker, not @night.waiting.is_empty())
  events = diary.make(edit @night, move)
  walk = Move.go(@night.walker.goal, none)
  if not (events.is_empty() and @night.waiting.is_empty()) {
    @write(move)
  } else if goes_on(before, @night.walker) and @diary.entries.last()?.move is some(:go(_, none)) {
    @diary.entries[@diary.entries.size - 1].move = walk
  } else if was_waiting or @night.walker.goal != before.goal {
    @write(walk)
  }

  mix.without_repeats(events)
}

fn goes_on(before: Walker, after: Walker) -> Bool {
  not before.has_arrived() and not after.has_arrived() and before.faces_left == after.faces_left
}

fn Playthrough.write(edit self, move: Move) {
  @diary.entries.push(Entry { gap_ms: @night.elapsed_ms - @written_ms, move })
  @written_ms = @night.elapsed_ms
}
