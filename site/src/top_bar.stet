// The clock, and the switches that change how the night is heard.
import icons { Icon }
import ./game
import ./night_clock { NightClock }
import ./screens
import ./speaker { Speaker }

pub var shows_sounds = false
pub var is_muted = false

// With no sound, there would be no way to play but by sight.
pub fn set_muted(muted: Bool) {
  @is_muted = muted
  Speaker.set_muted(muted)
  if muted { @shows_sounds = true }
}

pub view TopBar() {
  <header>
    if screens.phase != :evening {
      <NightClock class="clock" elapsed_ms={game.tonight.elapsed_ms}/>
    }
    <button
      class="ghost"
      aria-label="Show sounds"
      aria-pressed={@shows_sounds}
      on.click={@shows_sounds = not @shows_sounds}
    >
      <Icon name={icons.eye}/><span>"Show sounds"</span>
    </button>
    <button
      class="ghost"
      aria-label="Mute"
      aria-pressed={@is_muted}
      on.click={set_muted(not @is_muted)}
    >
      <Icon name={icons.volume_x}/><span>"Mute"</span>
    </button>
    if screens.phase != :evening {
      <button class="ghost" aria-label="Pause" on.click={screens.pause()}>
        <Icon name={icons.pause}/><span>"Pause"</span>
      </button>
    }
  </header>
}
