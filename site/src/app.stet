// The page's frame, and its keys.
import ./controls { Controls }
import ./evening { Evening }
import ./game
import ./keys
import ./scene { Scene }
import ./speaker { Speaker, WebSpeaker }
import ./tempo

with Speaker = WebSpeaker {}

view Page() {
  <main class="dark" on.keydown={keys.press(event)}>
    <Scene/>
    if game.phase != :evening {
      <header>
        <p role="timer">"{tempo.clock_time(game.tonight.elapsed_ms)} am"</p>
      </header>
    }
    <footer>
      if game.phase == :evening { <Evening/> } else { <Controls/> }
    </footer>
  </main>
}
