// The page's frame, and its keys.
import ./controls { Controls }
import ./evening { Evening }
import ./game
import ./keys
import ./morning { Morning }
import ./scene { Scene }
import ./speaker { Speaker, WebSpeaker }
import ./tempo

with Speaker = WebSpeaker {}

view Page() {
  <main class="dark" on.keydown={keys.press(event)}>
    if game.phase == :morning { <Morning/> } else { <Upstairs/> }
  </main>
}

view Upstairs() {
  <Scene/>
  if game.phase == :evening {
    <footer><Evening/></footer>
  } else {
    <header>
      <p role="timer">"{tempo.clock_time(game.tonight.elapsed_ms)} am"</p>
    </header>
    <footer><Controls/></footer>
  }
}
