// The attic as it's played, with the storm behind it and the darkness that hides most of it.
import ./echoes { Echoes }
import ./events { Event }
import ./figure
import ./game
import ./layers { Layers }
import ./layout
import ./pointer
import ./screens
import ./top_bar

pub view Scene() {
  var tap: pointer.Tap? = none
  live forecast = game.tonight.weather
  live candle_x = layout.x_at(game.tonight.walker.position())
  live flash = lightning(game.recent, game.tonight.elapsed_ms)

  <div
    class="stage"
    style.--picture-width={layout.width}
    style.--picture-height={layout.height}
    style.--high-rafters-reach={layout.high_rafters_reach}
    style.--strip-height={layout.strip_height}
    style.--candle-at={@candle_x / layout.width}
  >
    <div class="lightning" style.opacity={@flash * 0.45}></div>
    <div class="rain"></div>
    <div class="rain far"></div>
    <svg
      class="attic"
      viewBox="0 0 {layout.width} {layout.height}"
      role="img"
      aria-label="The attic"
      on.pointerdown={pointer.press(edit @tap, event)}
      on.pointermove={pointer.slide(edit @tap, event)}
      on.pointerup={pointer.lift(edit @tap, event)}
      on.pointercancel={@tap = none}
    >
      <Layers tonight={game.tonight} recent={game.recent}>
        <Darkness outline={layout.interior(@forecast.roof())} candle_x={@candle_x} flash={@flash}/>
      </Layers>
      <Destination/>
      if top_bar.shows_sounds {
        <Echoes events={game.recent} now_ms={game.tonight.elapsed_ms}/>
      }
    </svg>
    if top_bar.shows_sounds and screens.phase != :evening { <Overview candle_x={@candle_x}/> }
  </div>
}

// A narrow screen crops the attic, so it gets a strip that shows the sounds from end to end.
view Overview(candle_x: F64) {
  <svg
    class="overview"
    viewBox="0 {layout.strip_top} {layout.width} {layout.strip_height}"
    aria-hidden="true"
  >
    <circle cx={candle_x} cy="560" r="12" fill="#ffc94d"/>
    <Echoes events={game.recent} now_ms={game.tonight.elapsed_ms}/>
  </svg>
}

// Each new leak comes with one flash, which shows the whole attic and fades from 1 to 0.
fn lightning(events: [Event], now_ms: Int) -> F64 {
  crack = events.last_where(event => event.what == :cracked) else return 0.0
  (1.0 - F64(now_ms - crack.at_ms) / F64(game.recent_ms)).powi(2)
}

// A mark on the floor, so that a click in the dark is seen to have worked.
view Destination() {
  if not game.tonight.walker.has_arrived() {
    <ellipse
      class="destination"
      cx={layout.x_of(game.tonight.walker.goal)}
      cy={layout.floor_line}
      rx="26"
      ry="7"
    />
  }
}

// The pool of light is tall, so that it reaches the rafters even under the ridge.
view Darkness(outline: Str, candle_x: F64, flash: F64) {
  <defs>
    <radialGradient
      id="candlelight"
      gradientUnits="userSpaceOnUse"
      cx="0"
      cy="0"
      r="1"
      gradientTransform="translate({candle_x} {layout.floor_line - figure.candle_height}) scale(235 620)"
    >
      <stop offset="0" stop-color="#ffb347" stop-opacity="0.2"/>
      <stop offset="0.3" stop-color="#7a3c10" stop-opacity="0.16"/>
      <stop offset="0.55" stop-color="#1c0e08" stop-opacity="0.4"/>
      <stop offset="0.8" stop-color="#09080c" stop-opacity="0.8"/>
      <stop offset="0.92" stop-color="#06070c" stop-opacity="0.96"/>
      <stop offset="1" stop-color="#06070c"/>
    </radialGradient>
  </defs>
  <path class="darkness" d={outline} fill="url(#candlelight)" fill-opacity={1.0 - flash * 0.6}/>
  if flash > 0.0 {
    <path d={outline} fill="#8fb4ff" fill-opacity={flash * 0.18}/>
  }
}
