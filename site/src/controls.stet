// What's under the picture during the night: a line of advice, the waiting presses, the errands and
// the ledger.
import ./game
import ./ledger { Ledger }
import ./moves
import ./narrator
import ./presses { Errand, Press }
import ./words

pub view Controls() {
  <section class="controls">
    <p role="status">{narrator.line(game.tonight)}</p>
    <Waiting presses={game.tonight.waiting}/>
    <div class="errands">
      <ErrandButton errand={:swap} label={words.swap_label(game.tonight)} key_cap="↓"/>
      <ErrandButton errand={:pour} label="Pour it out" key_cap="P"/>
      <ErrandButton errand={:tip} label="Tip it in" key_cap="T"/>
      <ErrandButton errand={:mend} label={words.mend_label(game.tonight)} key_cap="↑"/>
    </div>
    <Ledger water={game.tonight.attic}/>
  </section>
}

view Waiting(presses: [Press]) {
  <div class="waiting">
    if not presses.is_empty() {
      <span>"{presses.size} waiting"</span>
      <ol aria-label="Waiting">
        for index, press in presses key index { <li>{words.press_label(press)}</li> }
      </ol>
      <button on.click={moves.call_off()}>"Call off"</button>
    }
  </div>
}

view ErrandButton(errand: Errand, label: Str, key_cap: Str) {
  <button aria-label={label} on.click={moves.ask(errand)}>
    <kbd>{key_cap}</kbd><span>{label}</span>
  </button>
}
