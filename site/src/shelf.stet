// Which past nights are kept. Every list here has the newest first.
import ./diary { Diary }
import ./verdict { Percent }
import ./weather { Weather }

const latest_count = 10

// `key` is where the browser has it, and `serial` counts up with each night that's played.
pub data PastNight { key: Text, serial: u32, played_at: Moment, diary: Diary, percent: Percent }

// Whether this night is its storm's driest. Of two that tie, that's the earlier.
pub fn is_driest(nights: [PastNight], at: Int) -> Bool {
  require 0 <= at < nights.size
  claim result == every other, rival in nights {
    if other != at and rival.diary.weather == nights[at].diary.weather {
      rival.percent < nights[at].percent or (rival.percent == nights[at].percent and other < at)
    }
  }

  (storm, percent) = (nights[at].diary.weather, nights[at].percent)
  nights[..at].all(later => later.diary.weather != storm or later.percent <= percent)
    and nights[at + 1..].all(earlier => earlier.diary.weather != storm or earlier.percent < percent)
}

pub fn kept(nights: [PastNight]) -> List<PastNight> {
  claim result == range_list(0, nights.size)
    .filter(at => at < 10 or is_driest(nights, at))
    .map(at => nights[at])

  // The night that has just been played is never dropped, and nor is a storm's best result.
  claim result.first() == nights.first()
  claim every past in nights {
    any other in result {
      other.diary.weather == past.diary.weather and other.percent >= past.percent
    }
  }

  var keeping = List<PastNight>()
  for at, past in nights {
    invariant every other in 0..at {
      if is_driest(nights, other) { keeping.has(nights[other]) }
    }

    if at < latest_count or is_driest(nights, at) { keeping.push(past) }
  }

  prove every past in nights {
    any other in keeping {
      other.diary.weather == past.diary.weather and other.percent >= past.percent
    }
  } by {
    every_storm_has_a_driest(nights, past)
  }

  keeping
}

// So whichever night is dropped, one that was as dry is kept.
proof fn every_storm_has_a_driest(nights: [PastNight], past: PastNight) {
  require nights.has(past)
  claim any at in 0..nights.size {
    is_driest(nights, at)
      and nights[at].diary.weather == past.diary.weather
      and nights[at].percent >= past.percent
  }

  prove is_driest(nights, driest_of(nights, past.diary.weather))
}

// Where a storm's driest is, or -1 if it has no nights.
spec fn driest_of(nights: [PastNight], storm: Weather) -> Int {
  claim -1 <= result < nights.size and (result < 0 or nights[result].diary.weather == storm)
  claim every at, past in nights {
    if past.diary.weather == storm {
      result >= 0
        and (past.percent < nights[result].percent
          or (past.percent == nights[result].percent and at <= result))
    }
  }

  oldest = nights.last() else return -1
  best = driest_of(nights[..nights.size - 1], storm)
  if oldest.diary.weather == storm and (best < 0 or oldest.percent >= nights[best].percent) {
    nights.size - 1
  } else {
    best
  }
}
