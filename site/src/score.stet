// The night's score, which can be played from any point.
import icons { Icon }
import ./events { Event }
import ./frames { Frames }
import ./piece
import ./speaker { Speaker }
import ./tempo { bar_ms, clock_time, hour_ms, night_ms }
import ./top_bar
import ./vessel { Kind }

// `at_ms` is where the needle is.
pub view Score(events: [Event], is_shared: Bool, edit at_ms: Int, edit is_watching: Bool) {
  var is_playing = false

  fn toggle() {
    Speaker.wake()

    // Someone who played in silence is now asking to listen.
    top_bar.set_muted(false)
    @is_playing = not @is_playing
  }

  task play {
    run while @is_playing

    if @at_ms >= night_ms { @at_ms = 0 }
    var timer = Frames()
    while @at_ms < night_ms {
      gap = await timer.next()
      until_ms = min(@at_ms + gap, night_ms)
      for cue in piece.cues(events, @at_ms, until_ms) { Speaker.play(cue) }
      @at_ms = until_ms
    }

    @is_playing = false
  }

  <section class="score dark">
    <header>
      <button on.click={toggle()}>
        if @is_playing {
          <Icon name={icons.pause}/> "Pause"
        } else {
          <Icon name={icons.play}/> "Play it back"
        }
      </button>
      <button aria-pressed={@is_watching} on.click={@is_watching = not @is_watching}>
        <Icon name={icons.eye}/> "Watch the night"
      </button>
      <h2>
        if is_shared { "The night, as music" } else { "Your night, as music" }
      </h2>
      <ul>
        for kind in Kind.all { <li class="voice-{kind.name}">{kind.label}</li> }
        <li class="voice-floor">"floor"</li>
      </ul>
    </header>
    <div class="paper">
      <Notes events={events}/>
      <div class="needle" style.left="{percent_across(@at_ms)}%"></div>
      <input
        type="range"
        aria-label="Time of night"
        aria-valuetext="{clock_time(@at_ms)} am"
        min="0"
        max={night_ms / bar_ms}
        value={@at_ms / bar_ms}
        on.input={@at_ms = value * bar_ms}
      />
    </div>
    <div class="hours" aria-hidden="true">
      for hour in 0..=6 {
        <span style.left="{percent_across(hour * hour_ms)}%">{clock_time(hour * hour_ms)}</span>
      }
    </div>
  </section>
}

fn percent_across(ms: Int) -> F64 { 100.0 * piece.x_at(ms) / piece.width }

view Notes(events: [Event]) {
  <svg
    viewBox="0 0 {piece.width} {piece.height}"
    preserveAspectRatio="none"
    role="img"
    aria-label="Every drip of the night, by its time and its pitch"
  >
    for hour in 0..=6 {
      <path class="hour" d="M {piece.x_at(hour * hour_ms)} 0 V {piece.height}"/>
    }
    for kind in Kind.all {
      <path class="notes voice-{kind.name}" d={piece.notes(events, kind)}/>
    }
    <path class="spills voice-floor" d={piece.spills(events)}/>
  </svg>
}
