// One moment of a past night, with the whole attic lit and in view.
import ./events { Event }
import ./game { recent_ms }
import ./layers { Layers }
import ./layout
import ./night { Night }
import ./night_clock { NightClock }

// `events` are those of the whole night.
pub view LitAttic(moment: Night, events: [Event]) {
  live now_ms = moment.elapsed_ms
  live recent = events.filter(event => 0 <= @now_ms - event.at_ms < recent_ms)

  <div class="lit">
    <svg viewBox="0 0 {layout.width} {layout.height}" role="img" aria-label="The attic, lit">
      <Layers tonight={moment} recent={@recent}/>
    </svg>
    <NightClock class="clock" elapsed_ms={@now_ms}/>
  </div>
}
