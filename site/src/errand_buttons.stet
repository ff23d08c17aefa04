// A button for each errand, with its key.
import ./game
import ./moves
import ./presses { Errand }
import ./words

pub view ErrandButtons(...div) {
  <div ...>
    <Button errand={:swap} label={words.swap_label(game.tonight)} key_cap="↓"/>
    <Button errand={:pour} label="Pour it out" key_cap="P"/>
    <Button errand={:tip} label="Tip it in" key_cap="T"/>
    <Button errand={:mend} label={words.mend_label(game.tonight)} key_cap="↑"/>
  </div>
}

view Button(errand: Errand, label: Str, key_cap: Str) {
  <button class="wooden" aria-label={label} on.click={moves.ask(errand)}>
    <kbd>{key_cap}</kbd><span>{label}</span>
  </button>
}
