// The page's frame, which shows the attic until morning.
import router
import ./controls { Controls }
import ./evening { Evening }
import ./keys
import ./morning { Morning }
import ./narrator { LastWord }
import ./pause { Pause }
import ./records
import ./scene { Scene }
import ./screens
import ./second_click { Shield }
import ./speaker { Speaker, WebSpeaker }
import ./top_bar { TopBar }

with Speaker = WebSpeaker {}

// Only a night that's played to morning is saved, and nothing else is.
claim never uses Storage.set except [records.enter]
claim never uses records.enter except [screens.finish]

view Page() {
  <main
    class="dark"
    class.night={screens.phase is :playing | :paused}
    on.keydown={keys.press(event)}
  >
    if screens.morning is some(dawn) {
      <Morning key={router.fragment()} past={dawn.past} source={dawn.source}/>
      if dawn.source is :played(_, _) { <LastWord/> }
    } else {
      <Upstairs/>
    }
  </main>
}

view Upstairs() {
  <Scene/>
  <TopBar/>
  <footer>
    if screens.phase == :evening { <Evening/> } else { <Controls/> }
  </footer>
  if screens.phase == :paused { <Pause/> }
  <Shield/>
}
