// A night that's played again from its diary. Every morning is made this way, so whatever a diary
// says, what's shown has come about by the game's own rules.
import ./account { spilled_in }
import ./diary { Diary, Entry }
import ./events { Event }
import ./mix
import ./night { Night }
import ./roof { bay_count }
import ./tempo { bar_ms, night_ms }
import ./verdict { Percent }

// The night at one moment. `made` counts the entries that it has had, and `made_ms` is the time of
// the last.
type Bookmark { night: Night, made: Size = 0, made_ms: Int = 0 }

// Plays on to `ms`, with all that happened in that instant, and returns the events that are heard.
// Repeats are dropped from each call's events apart, just as they were in the night.
fn Bookmark.play_to(edit self, ms: Int, entries: [Entry]) -> List<Event> {
  require @night.elapsed_ms <= ms <= night_ms
  claim @night.elapsed_ms == ms and @night.weather == old @night.weather
  claim every bay in 0..bay_count {
    @night.attic.spots[bay].spilled == old @night.attic.spots[bay].spilled + spilled_in(bay, result)
  }

  claim terminates

  var events = List<Event>()
  while entries.get(@made) is some(entry) and @made_ms + entry.gap_ms <= min(ms, night_ms - 1) {
    invariant every bay in 0..bay_count {
      @night.attic.spots[bay].spilled
        == old @night.attic.spots[bay].spilled + spilled_in(bay, events)
    }

    @made += 1
    @made_ms += entry.gap_ms
    events.append(mix.without_repeats(@night.advance(@made_ms - @night.elapsed_ms)))
    events.append(mix.without_repeats(diary.make(edit @night, entry.move)))
  }

  events.append(mix.without_repeats(@night.advance(ms - @night.elapsed_ms)))
  events
}

// There's a bookmark at every bar, so no moment takes longer to find than another.
pub type Replay {
  pub readonly diary: Diary,
  pub readonly events: List<Event>,
  pub readonly morning: Night,
  bookmarks: List<Bookmark>,
}
  claim @morning.elapsed_ms == night_ms and @morning.weather == @diary.weather
  // The score has a spill for each drop of each stain, and no others.
  claim every bay in 0..bay_count {
    @morning.attic.spots[bay].spilled == spilled_in(bay, @events)
  }
  claim @bookmarks.size == night_ms / bar_ms
  claim every bar, place in @bookmarks {
    place.night.elapsed_ms == bar * bar_ms and place.night.weather == @diary.weather
  }

pub fn Replay.new(diary: Diary) -> Replay {
  claim result.diary == diary

  var place = Bookmark { night: Night(diary.weather, diary.number) }
  var bookmarks = List<Bookmark>(), events = List<Event>()
  for bar in 0..night_ms / bar_ms {
    bookmarks.push(place)
    events.append(place.play_to((bar + 1) * bar_ms, diary.entries))
  }

  Replay { diary, events, morning: place.night, bookmarks }
}

pub fn Replay.percent(self) -> Percent { verdict.percent_kept_off_floor(@morning.attic) }

// The night as it stood at `ms`. Midnight is the attic as it was found, even if a key was pressed
// before the clock had moved.
pub fn Replay.at(self, ms: Int) -> Night {
  require 0 <= ms <= night_ms
  claim result.elapsed_ms == ms and result.weather == @diary.weather

  if ms == night_ms { return @morning }
  var place = copy @bookmarks[ms / bar_ms]
  if ms > 0 { _ = place.play_to(ms, @diary.entries) }
  place.night
}
