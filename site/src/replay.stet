// A night that's played again from its diary. Every morning is made this way, so whatever a diary
// says, what's shown has come about by the game's own rules.
import ./diary { Diary, Entry }
import ./mix
import ./night { Event, Night }
import ./tempo { bar_ms, night_ms }
import ./verdict { Percent }

// The night at one moment. `made` counts the entries that it has had, and `made_ms` is the time of
// the last.
type Bookmark { night: Night, made: Size = 0, made_ms: Int = 0 }

// Plays on to `ms`, with all that happened in that instant, and returns the events that are heard.
// Repeats are dropped from each call's events apart, just as they were in the night.
fn Bookmark.play_to(edit self, ms: Int, entries: [Entry]) -> List<Event> {
  var events = List<Event>()
  while entries.get(@made) is some(entry) and @made_ms + entry.gap_ms <= min(ms, night_ms - 1) {
    @made += 1
    @made_ms += entry.gap_ms
    events.append(mix.without_repeats(@night.advance(@made_ms - @night.elapsed_ms)))
    events.append(mix.without_repeats(diary.make(edit @night, entry.move)))
  }

  events.append(mix.without_repeats(@night.advance(ms - @night.elapsed_ms)))
  events
}

// There's a bookmark at every bar, so no moment takes longer to find than another.
pub type Replay {
  pub readonly diary: Diary,
  pub readonly events: List<Event>,
  pub readonly morning: Night,
  bookmarks: List<Bookmark>,
}

pub fn Replay.new(diary: Diary) -> Replay {
  var place = Bookmark { night: Night(diary.weather, diary.number) }
  var bookmarks = List<Bookmark>(), events = List<Event>()
  for bar in 0..night_ms / bar_ms {
    bookmarks.push(place)
    events.append(place.play_to((bar + 1) * bar_ms, diary.entries))
  }

  Replay { diary, events, morning: place.night, bookmarks }
}

pub fn Replay.percent(self) -> Percent { verdict.percent_kept_off_floor(@morning.attic) }

// The night as it stood at `ms`. Midnight is the attic as it was found, even if a key was pressed
// before the clock had moved.
pub fn Replay.at(self, ms: Int) -> Night {
  require 0 <= ms <= night_ms

  if ms == night_ms { return @morning }
  var place = copy @bookmarks[ms / bar_ms]
  if ms > 0 { _ = place.play_to(ms, @diary.entries) }
  place.night
}
