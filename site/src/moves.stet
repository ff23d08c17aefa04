// The moves that the keys, the buttons and the clicks ask for.
import ./diary { ClickErrand, Move }
import ./game
import ./presses { Errand }
import ./roof { Bay }
import ./screens
import ./walker { Side }

// A click never queues, so its errand takes the place of all that's waiting. One that only asks for
// the same walk leaves them.
pub fn go(bay: Bay, errand: ClickErrand?) {
  if bay != game.tonight.walker.goal or errand is not none { make(:go(bay, errand)) }
}

pub fn call_off() { make(:go(game.tonight.walker.goal, none)) }

// A held key repeats faster than anyone walks, so it adds a step only as the last one ends, and
// never one that would have to wait.
pub fn step(side: Side, is_repeat: Bool) {
  is_about_to_stop = game.tonight.walker.is_about_to_arrive() and game.tonight.waiting.is_empty()
  if not is_repeat or is_about_to_stop { make(:press(:step(side))) }
}

pub fn ask(errand: Errand) { make(:press(:errand(errand))) }

fn make(move: Move) {
  if screens.phase == :playing { game.make(move) }
}
