// The best result for each night, which is kept in the browser.
import json { Json }
import storage
import ./verdict { Percent }
import ./weather { Weather }

// The keys are the names of Weather's cases.
data Records { best: Map<Text, Percent> = Map() }
Records is Json

live saved = storage.slot("records", Records {})

pub fn best(forecast: Weather) -> Percent? { @saved.value.best.get(forecast.name) }

pub fn enter(forecast: Weather, percent: Percent) {
  @saved.change(it => it.best[forecast.name] = max(percent, it.best.get(forecast.name) else 0))
}
