// What a click or a tap on the picture of the attic does.
import ./game
import ./layout
import ./night { Errand, Night }
import ./roof { Bay }

// How far the candle shows anything, to each side.
const lit_bays = 2.5

pub fn press(event: PointerEvent) {
  if event.button != 0 { return }
  scale = layout.width / event.width
  bay = layout.nearest_bay(event.x * scale)
  errand = errand_at(game.tonight, bay, event.y * scale)
  game.walk_to(bay)
  if errand is some(wanted) { game.ask(wanted) }
}

// A press on the window, a hole, a patch, a vessel or one's own spot asks for more than a walk.
fn errand_at(tonight: Night, bay: Bay, y: F64) -> Errand? {
  is_carrying = tonight.attic.held is not none
  is_on_window = bay == tonight.weather.window and (y - layout.window_y).abs() < 50.0
  if is_on_window and is_carrying { return :pour }

  // Only the window shows in the dark, and nobody should lift a pot that they can't see.
  if (F64(bay) - tonight.walker.position()).abs() > lit_bays { return none }
  is_on_rafter = (y - layout.rafter_y(tonight.roof, bay)).abs() < 45.0
  if is_on_rafter and tonight.roof.boards[bay] != :sound { return :mend }
  is_on_vessel = y > layout.floor_line - 80.0 and tonight.attic.spots[bay].vessel is not none
  if is_on_vessel or (is_carrying and bay == tonight.walker.goal) { :swap } else { none }
}
