// All that it takes to play a night again: its storm, its number, and what the player did when.
import ./account
import ./choice { NightNumber }
import ./events { Event }
import ./night { Night }
import ./presses { Errand, Press }
import ./roof { Bay }
import ./tempo { night_ms }
import ./weather { Weather }

// No click on the picture tips.
pub type ClickErrand = Errand where it != :tip

// A press waits its turn. Going somewhere, perhaps for an errand, replaces all that's waiting.
pub type Move = press(Press) | go(Bay, ClickErrand?)

// The gap is the night's time since the entry before, or since midnight, so it leaves out pauses.
pub data Entry { gap_ms: Int, move: Move } where 0 <= gap_ms < night_ms

pub data Diary { weather: Weather, number: NightNumber, entries: List<Entry> = [] }

// Both playing and replaying make their moves here.
pub fn make(edit tonight: Night, move: Move) -> List<Event> {
  claim tonight.elapsed_ms == old tonight.elapsed_ms and tonight.weather == old tonight.weather
  claim account.add_up(result, old tonight.attic, tonight.attic)

  match move {
    :press(:step(side)) => tonight.step(side)
    :press(:errand(errand)) => tonight.ask(errand)
    :go(bay, wanted) => {
      tonight.call_off()
      tonight.walk_to(bay)
      if wanted is some(errand) { tonight.ask(errand) }
    }
  }

  // Someone who's standing still does an errand now, so that the next press doesn't find it
  // waiting.
  tonight.advance(0)
}
