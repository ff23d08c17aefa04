// A button that leads into the night goes away at the first click of a double click. The second
// wasn't meant for whatever has taken its place, so that spot is shielded for a moment.
import ./screens

const double_click_time = 500ms

var shielded: (F64, F64)? = none

pub fn ignore_after(click: PointerEvent) {
  // A key can press a button too, and has no spot.
  if click.click_count > 0 { shield(click.client_x, click.client_y) }
}

action shield(x: F64, y: F64) {
  restart if running

  @shielded = (x, y)
  await sleep(double_click_time)
  @shielded = none
}

pub view Shield() {
  if screens.phase == :playing and @shielded is some((x, y)) {
    // A finger that lands on it may lift after it has gone, and mustn't click then either.
    <div class="shield" style.left="{x}px" style.top="{y}px" on.touchstart.prevent={}></div>
  }
}
