// Which past nights are kept. Every list here has the newest first.
import ./diary { Diary }
import ./verdict { Percent }

const latest_count = 10

// `key` is where the browser has it, and `serial` counts up with each night that's played.
pub data PastNight { key: Text, serial: u32, played_at: Moment, diary: Diary, percent: Percent }

// Whether this night is its storm's driest. Of two that tie, that's the earlier.
pub fn is_driest(nights: [PastNight], at: Int) -> Bool {
  require 0 <= at < nights.size

  (storm, percent) = (nights[at].diary.weather, nights[at].percent)
  nights[..at].all(later => later.diary.weather != storm or later.percent <= percent)
    and nights[at + 1..].all(earlier => earlier.diary.weather != storm or earlier.percent < percent)
}

pub fn kept(nights: [PastNight]) -> List<PastNight> {
  var keeping = List<PastNight>()
  for at, past in nights {
    if at < latest_count or is_driest(nights, at) { keeping.push(past) }
  }

  keeping
}
