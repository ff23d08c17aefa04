// What's heard while a night is played: its events, the wind and the rain.
import ./events { Event }
import ./game
import ./mix
import ./screens
import ./speaker { Speaker }

// `position` is where the listener is, in bays.
pub fn play(happened: [Event], position: F64) {
  for event in happened {
    for cue in mix.cues(event, position) { Speaker.play(cue) }
  }
}

pub fn play_wind(from_ms: Int, to_ms: Int) {
  for cue in mix.wind(from_ms, to_ms) { Speaker.play(cue) }
}

live rain_gain = if screens.phase == :playing {
  mix.rain_gain(game.tonight.elapsed_ms)
} else {
  0.0
}

task follow_the_rain {
  restart on @rain_gain

  Speaker.set_rain(@rain_gain)
}
