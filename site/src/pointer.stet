// What a click or a tap on the picture of the attic does.
import ./diary { ClickErrand }
import ./figure
import ./game
import ./layout
import ./moves
import ./night { Night }
import ./roof { Bay }

// How far the candle shows anything, to each side.
const lit_bays = 2.5

// How many pixels a finger may wander and still be tapping.
const wobble = 12.0

// A finger or a pen that's down, and may yet turn out to be a tap. The picture can slide under it,
// so it asks for what it landed on.
pub type Tap { id: Int, x: F64, y: F64, bay: Bay, errand: ClickErrand? }

// A mouse can't swipe, so it acts at once.
pub fn press(edit tap: Tap?, event: PointerEvent) {
  if event.button != 0 { return }
  scale = layout.width / event.width
  (x, y) = (event.x * scale, event.y * scale)
  bay = bay_at(game.tonight, x, y)
  errand = errand_at(game.tonight, bay, y)
  if not event.touch and not event.pen {
    moves.go(bay, errand)
  } else if tap is none {
    tap = Tap { id: event.id, x: event.client_x, y: event.client_y, bay, errand }
  } else {
    tap = none  // A second finger makes it a pinch.
  }
}

// A browser cancels a touch that scrolls or zooms, but needn't if there's nowhere to scroll to.
pub fn slide(edit tap: Tap?, event: PointerEvent) {
  if tap is some(landed) and landed.id == event.id {
    if (event.client_x - landed.x).hypot(event.client_y - landed.y) > wobble { tap = none }
  }
}

pub fn lift(edit tap: Tap?, event: PointerEvent) {
  if tap.take() is some(landed) and landed.id == event.id { moves.go(landed.bay, landed.errand) }
}

// The figure stands partly in the next bay, behind any vessel that's there.
fn bay_at(tonight: Night, x: F64, y: F64) -> Bay {
  nearest = layout.nearest_bay(x)
  is_on_figure = tonight.walker.has_arrived() and figure.covers(tonight.walker, x, y)
  if is_on_figure and not is_on_vessel(tonight, nearest, y) { tonight.walker.goal } else { nearest }
}

fn is_on_vessel(tonight: Night, bay: Bay, y: F64) -> Bool {
  y > layout.floor_line - 80.0 and tonight.attic.spots[bay].vessel is not none
}

// A press on the window, a hole, a patch, a vessel or one's own spot asks for more than a walk.
fn errand_at(tonight: Night, bay: Bay, y: F64) -> ClickErrand? {
  is_carrying = tonight.attic.held is not none
  is_on_window = bay == tonight.weather.window and (y - layout.window_y).abs() < 50.0
  if is_on_window and is_carrying { return :pour }

  // Only the window shows in the dark, and nobody should lift a pot that they can't see.
  if (F64(bay) - tonight.walker.position()).abs() > lit_bays { return none }
  is_on_rafter = (y - layout.rafter_y(tonight.roof, bay)).abs() < 45.0
  if is_on_rafter and tonight.roof.boards[bay] != :sound { return :mend }
  is_setting_down = is_carrying and bay == tonight.walker.goal
  if is_on_vessel(tonight, bay, y) or is_setting_down { :swap } else { none }
}
