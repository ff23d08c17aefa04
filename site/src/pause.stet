// What's shown while the night is paused, which is also the help.
import widgets/dialog
import widgets/shortcuts
import ./game
import ./keys

pub view Pause() {
  <dialog.Dialog aria-label="Paused" on.close={game.play()} on.keydown={ignore_held_escape(event)}>
    <h2>"The rain can wait"</h2>
    <p>
      "Sounds come from left or right of your candle. A dull tap is a drip on the floor, a gulp is a vessel that’s nearly full, and a splash is one that’s running over."
    </p>
    <p>
      "Click to walk. In the light, click a vessel to pick it up, your own spot to set it down, or a hole to patch it. Click the window to pour."
    </p>
    <p>"You can press ahead. An errand that you ask for while walking waits its turn."</p>
    <shortcuts.Sheet commands={keys.commands}/>
    <footer>
      <button on.click={game.choose(game.tonight.weather)}>"Give up the night"</button>
      <button class="primary" autofocus on.click={game.play()}>"Carry on"</button>
    </footer>
  </dialog.Dialog>
}

// The browser would close the dialog on a repeat of the very press that opened it.
fn ignore_held_escape(event: KeyEvent) {
  if event.repeat and event.key == "Escape" { event.prevent_default() }
}
