// The page's remarks on the night: their state, their one timer, and where they're shown.
import ./events { Event }
import ./night { Night }
import ./remarks { Remarks, stay_ms }
import ./words

var said = Remarks()

pub fn tell(happened: [Event], tonight: Night) {
  for event in happened {
    remark = words.remark_on(event, tonight.walker.position()) else continue
    @said.add(remark, tonight.elapsed_ms)
    time_the_passing_remark()
  }
}

pub fn end_night(tonight: Night) {
  @said.end_night(tonight.elapsed_ms)
  time_the_passing_remark()
}

pub fn forget() { @said = Remarks() }

action time_the_passing_remark() {
  restart if running

  await sleep(Duration.from_ms(stay_ms))
  @said.drop_passing()
}

// What's under the attic during the night.
pub fn line(tonight: Night) -> Text {
  shown = @said.shown(tonight.elapsed_ms)
  if shown.is_empty() { words.advice(tonight) } else { shown.join(" ") }
}

// Morning takes that line away, so any bad news that was in it is given its time here.
pub view LastWord() {
  if @said.passing is some(sentence) { <p class="last-word" role="status">{sentence}</p> }
}
