// What's kept in the browser: the best result for each storm, and the past nights.
import json { Json }
import page
import storage
import ./night_code
import ./replay { Replay }
import ./shelf { PastNight }
import ./verdict { Percent }
import ./weather { Weather }

// The keys are the names of Weather's cases.
data Records { best: Map<Text, Percent> = Map() }
Records is Json

// Each night has a key of its own, so one that can't be read costs no other. Its percentage isn't
// stored, since that could disagree with the night.
pub const night_prefix = "night/"

data SavedNight { serial: u32, played_at: Moment, code: Text }
SavedNight is Json { is_saved = true }

live saved = storage.slot("records", Records {}, shows_notice: false)

pub fn best(forecast: Weather) -> Percent? { @saved.value.best.get(forecast.name) }

pub fn past_nights() -> List<PastNight> { shelf.kept(read_all()) }

// Counts a night that has just been played, and returns whether the browser saved it.
pub fn enter(played: Replay) -> Bool {
  (storm, percent) = (played.diary.weather.name, played.percent())
  @saved.change(it => it.best[storm] = max(percent, it.best.get(storm) else 0))

  // The order doesn't go by the date, since a device's clock can be put back.
  earlier = read_all()
  serial = earlier.first()?.serial.saturating_add(1) else 0
  (key, played_at) = ("{night_prefix}{page.uuid()}", Clock.now())
  entry = SavedNight { serial, played_at, code: night_code.write(played.diary) }
  if not Storage.set(:local, key, json.encode(entry)) { return false }

  newest = PastNight { key, serial, played_at, diary: played.diary, percent }
  keys = shelf.kept([newest] + earlier).map(past => past.key)
  for past in earlier {
    if not keys.has(past.key) { _ = Storage.set(:local, past.key, none) }
  }

  not @saved.has_failed
}

// Two tabs can give their nights the same serial, and then the dates decide.
fn read_all() -> List<PastNight> {
  nights = Storage.keys(:local).filter(key => key.starts_with(night_prefix)).filter_map(read)
  nights.sorted_by(past => (past.serial, past.played_at)).reversed()
}

fn read(key: Text) -> PastNight? {
  SavedNight { serial, played_at, code } =
    try json.try_decode<SavedNight>(try Storage.get(:local, key))
  diary = try night_code.read(code)
  PastNight { key, serial, played_at, diary, percent: Replay(diary).percent() }
}
