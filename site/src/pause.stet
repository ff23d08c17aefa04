// What's shown while the night is paused.
import widgets/dialog
import ./game
import ./help { Help }
import ./screens
import ./second_click

pub view Pause() {
  <dialog.Dialog
    class="pause"
    aria-label="Paused"
    on.close={screens.play()}
    on.click={second_click.ignore_after(event)}
    on.keydown={ignore_held_escape(event)}
  >
    <h2>"The rain can wait"</h2>
    <div class="help"><Help/></div>
    <footer>
      <button on.click={screens.another_night(game.tonight.weather)}>"Give up the night"</button>
      <button class="primary" autofocus on.click={screens.play()}>"Carry on"</button>
    </footer>
  </dialog.Dialog>
}

// The browser would close the dialog on a repeat of the very press that opened it.
fn ignore_held_escape(event: KeyEvent) {
  if event.repeat and event.key == "Escape" { event.prevent_default() }
}
