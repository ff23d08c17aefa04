// One moment of a past night, with the whole attic lit and in view.
import ./clutter
import ./events { Event }
import ./game { recent_ms }
import ./house
import ./layout
import ./night { Night }
import ./scene { Contents }
import ./tempo
import ./water

// `events` are those of the whole night.
pub view LitAttic(moment: Night, events: [Event]) {
  live forecast = moment.weather
  live now_ms = moment.elapsed_ms
  live recent = events.filter(event => 0 <= @now_ms - event.at_ms < recent_ms)

  <div class="lit">
    <svg viewBox="0 0 {layout.width} {layout.height}" role="img" aria-label="The attic, lit">
      <house.Inside forecast={@forecast}/>
      <clutter.Clutter/>
      <Contents tonight={moment} recent={@recent}/>
      <house.Outside forecast={@forecast}/>
      <clutter.CatsEyes/>
      <water.Pours events={@recent} now_ms={@now_ms}/>
    </svg>
    <p role="timer">"{tempo.clock_time(@now_ms)} am"</p>
  </div>
}
