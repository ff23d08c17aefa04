// What's under the picture during the night: a line of advice, the waiting presses, the errands and
// the ledger.
import ./errand_buttons { ErrandButtons }
import ./game
import ./ledger { Ledger }
import ./moves
import ./narrator
import ./presses { Press }
import ./words

pub view Controls() {
  <section class="controls">
    <p role="status">{narrator.line(game.tonight)}</p>
    <Waiting presses={game.tonight.waiting}/>
    <ErrandButtons class="errands"/>
    <Ledger water={game.tonight.attic}/>
  </section>
}

view Waiting(presses: [Press]) {
  <div class="waiting">
    if not presses.is_empty() {
      <span>"{presses.size} waiting"</span>
      <ol aria-label="Waiting">
        for index, press in presses key index { <li>{words.press_label(press)}</li> }
      </ol>
      <button class="wooden" on.click={moves.call_off()}>"Call off"</button>
    }
  </div>
}
