// The page's frame, which shows the attic until morning.
import router
import ./bad_news
import ./controls { Controls }
import ./evening { Evening }
import ./game
import ./keys
import ./morning { Morning }
import ./records
import ./pause { Pause }
import ./scene { Scene }
import ./second_click { Shield }
import ./speaker { Speaker, WebSpeaker }
import ./top_bar { TopBar }

with Speaker = WebSpeaker {}

// Only a night that's played to morning is saved, and nothing else is.
claim never uses Storage.set except [records.enter]
claim never uses records.enter except [game.finish]

view Page() {
  <main class="dark" class.night={game.phase is :playing | :paused} on.keydown={keys.press(event)}>
    if game.morning is some(dawn) {
      <Morning key={router.fragment()} past={dawn.past} source={dawn.source}/>
      if dawn.source is :played(_, _) { <LastWord/> }
    } else {
      <Upstairs/>
    }
  </main>
}

view Upstairs() {
  <Scene/>
  <TopBar/>
  <footer>
    if game.phase == :evening { <Evening/> } else { <Controls/> }
  </footer>
  if game.phase == :paused { <Pause/> }
  <Shield/>
}

// Morning takes the night's remarks away, so any bad news among them is given its time here.
view LastWord() {
  var is_due = not game.fresh_troubles.is_empty()

  task expire {
    await sleep(Duration.from_ms(bad_news.stay_ms))
    @is_due = false
  }

  if @is_due {
    <p class="last-word" role="status">{game.fresh_troubles.join(" ")}</p>
  }
}
