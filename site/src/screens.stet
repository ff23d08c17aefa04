// Which screen is showing, and each way from one to another.
import ./choice { Choice, highest_number }
import ./diary { Diary }
import ./frames { Frames }
import ./game
import ./link
import ./narrator
import ./playthrough { Playthrough }
import ./records
import ./replay { Replay }
import ./speaker { Speaker }
import ./verdict { Percent }
import ./weather { Weather }

pub type Phase = evening | playing | paused | morning

// How a morning came to be shown.
pub type Source = played(target: Percent?, is_saved: Bool) | kept | shared

pub data Dawn { past: Replay, source: Source }

pub var phase = Phase.evening
pub var chosen = draw_a_night(:shower)

// The night whose morning is showing.
pub var morning: Dawn? = none

fn draw_a_night(forecast: Weather) -> Choice { Choice(forecast, 1 + Random.below(highest_number)) }

pub fn choose(forecast: Weather) {
  @chosen.set_weather(forecast)
  game.reset(forecast)
}

pub fn type_number(typed: Str) { @chosen.set_typed(typed) }

pub fn another_night(forecast: Weather) {
  link.leave()
  show_evening(draw_a_night(forecast))
}

pub fn try_again(past: Replay) {
  link.leave()
  show_evening(Choice(past.diary.weather, past.diary.number, target: past.percent()))
}

fn show_evening(next: Choice) {
  @chosen = next
  game.reset(next.weather)
  @morning = none
  @phase = :evening
}

pub fn open_past(kept: Diary) {
  link.leave()
  show_morning(Replay(kept), :kept)
}

fn show_morning(past: Replay, source: Source) {
  @morning = Dawn { past, source }
  @phase = :morning
}

// A link can also be pasted into a tab that's already open, and left by the browser's Back.
task follow_the_address {
  restart on link.linked, link.is_damaged

  if link.linked is some(sent) {
    show_morning(Replay(sent), :shared)
  } else if link.is_damaged or @morning?.source == :shared {
    show_evening(draw_a_night(@chosen.weather))
  }
}

pub fn begin_night() {
  game.begin(@chosen.weather, @chosen.number() else return)
  link.leave()
  play()
}

pub fn play() {
  Speaker.wake()
  @phase = :playing
}

pub fn pause() {
  if @phase == :playing { @phase = :paused }
}

task pause_when_hidden {
  loop {
    await Window.wait_for(["visibilitychange"])
    if not Window.is_visible() { pause() }
  }
}

task play_until_morning {
  run while @phase == :playing

  var timer = Frames()
  while not game.tonight.is_over() { game.advance(await timer.next()) }
  finish(game.current)
}

fn finish(played: Playthrough) {
  proved require played.night.is_over()

  narrator.end_night(played.night)
  again = Replay(played.diary)
  show_morning(again, :played(target: @chosen.target, is_saved: records.enter(again)))
}
