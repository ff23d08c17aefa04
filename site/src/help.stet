// The help, which can be read before the night and during a pause.
import widgets/dialog
import widgets/shortcuts
import ./keys

pub view Help() {
  <p>
    "Sounds come from left or right of your candle. A dull tap is a drip on the floor, a gulp is a vessel that’s nearly full, and a splash is one that’s running over."
  </p>
  <p>
    "Click to walk. In the light, click a vessel to pick it up, your own spot to set it down, or a hole to patch it. Click the window to pour."
  </p>
  <p>"You can press ahead. An errand that you ask for while walking waits its turn."</p>
  <shortcuts.Sheet commands={keys.commands}/>
}

pub view HowToPlay(on.close) {
  <dialog.Dialog aria-label="How to play" on.close={on.close()}>
    // With the focus on the button, a short screen would open at the end of the help.
    <h2 tabindex="-1" autofocus>"How to play"</h2>
    <Help/>
    <footer><button class="primary" on.click={on.close()}>"Close"</button></footer>
  </dialog.Dialog>
}
