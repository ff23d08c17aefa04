// The page's frame, and its keys.
import ./evening { Evening }
import ./game
import ./ledger { Ledger }
import ./scene { Scene }
import ./tempo

view Page() {
  <main class="dark" on.keydown={press(event)}>
    <Scene/>
    if game.phase != :evening {
      <header>
        <p role="timer">"{tempo.clock_time(game.tonight.elapsed_ms)} am"</p>
      </header>
    }
    <footer>
      if game.phase == :evening { <Evening/> } else { <Ledger water={game.tonight.attic}/> }
    </footer>
  </main>
}

fn press(event: KeyEvent) {
  if game.phase != :playing or event.ctrl or event.alt or event.meta { return }
  match event.key {
    "ArrowLeft" => game.step(-1, event.repeat)
    "ArrowRight" => game.step(1, event.repeat)
    else => return
  }

  event.prevent_default()
}
