// The night that's being played, and the loop that moves it on.
import ./choice { Choice, highest_number }
import ./diary { ClickErrand, Diary, Move }
import ./events { Event }
import ./frames { Frames }
import ./link
import ./mix
import ./narrator
import ./playthrough { Playthrough }
import ./presses { Errand }
import ./records
import ./replay { Replay }
import ./roof { Bay }
import ./speaker { Speaker }
import ./verdict { Percent }
import ./walker { Side }
import ./weather { Weather }

// An event leaves a trace in the picture for up to this long.
pub const recent_ms = 1000

pub type Phase = evening | playing | paused | morning

// How a morning came to be shown.
pub type Source = played(target: Percent?, is_saved: Bool) | kept | shared

pub data Dawn { past: Replay, source: Source }

pub var phase = Phase.evening
pub var chosen = draw_a_night(:shower)
var current = before_the_storm(:shower)
pub live tonight = @current.night
pub var recent: List<Event> = []

// The night whose morning is showing.
pub var morning: Dawn? = none

fn draw_a_night(forecast: Weather) -> Choice { Choice(forecast, 1 + Random.below(highest_number)) }

// What the first screen shows. It has no leaks yet, so any number will do.
fn before_the_storm(forecast: Weather) -> Playthrough { Playthrough(forecast, 1) }

pub fn choose(forecast: Weather) {
  @chosen.set_weather(forecast)
  @current = before_the_storm(forecast)
}

pub fn type_number(typed: Str) { @chosen.set_typed(typed) }

pub fn another_night(forecast: Weather) {
  link.leave()
  show_evening(draw_a_night(forecast))
}

pub fn try_again(past: Replay) {
  link.leave()
  show_evening(Choice(past.diary.weather, past.diary.number, target: past.percent()))
}

fn show_evening(next: Choice) {
  @chosen = next
  @current = before_the_storm(next.weather)
  @morning = none
  @recent = []
  narrator.forget()
  @phase = :evening
}

pub fn open_past(kept: Diary) {
  link.leave()
  show_morning(Replay(kept), :kept)
}

fn show_morning(past: Replay, source: Source) {
  @morning = Dawn { past, source }
  @phase = :morning
}

// A link can also be pasted into a tab that's already open, and left by the browser's Back.
task follow_the_address {
  restart on link.linked, link.is_damaged

  if link.linked is some(sent) {
    show_morning(Replay(sent), :shared)
  } else if link.is_damaged or @morning?.source == :shared {
    show_evening(draw_a_night(@chosen.weather))
  }
}

pub fn begin() {
  @current = Playthrough(@chosen.weather, @chosen.number() else return)
  link.leave()
  play()
}

pub fn play() {
  Speaker.wake()
  @phase = :playing
}

pub fn pause() {
  if @phase == :playing { @phase = :paused }
}

task pause_when_hidden {
  loop {
    await Window.wait_for(["visibilitychange"])
    if not Window.is_visible() { pause() }
  }
}

// A click never queues, so its errand takes the place of all that's waiting. One that only asks for
// the same walk leaves them.
pub fn go(bay: Bay, errand: ClickErrand?) {
  if bay != @tonight.walker.goal or errand is not none { make(:go(bay, errand)) }
}

pub fn call_off() { make(:go(@tonight.walker.goal, none)) }

// A held key repeats faster than anyone walks, so it adds a step only as the last one ends, and
// never one that would have to wait.
pub fn step(side: Side, is_repeat: Bool) {
  is_about_to_stop = @tonight.walker.is_about_to_arrive() and @tonight.waiting.is_empty()
  if not is_repeat or is_about_to_stop { make(:press(:step(side))) }
}

pub fn ask(errand: Errand) { make(:press(:errand(errand))) }

fn make(move: Move) {
  if @phase == :playing { report(@current.make(move)) }
}

fn advance(ms: Int) {
  then_ms = @tonight.elapsed_ms
  events = @current.advance(ms)
  for cue in mix.wind(then_ms, @tonight.elapsed_ms) { Speaker.play(cue) }
  report(events)
}

fn report(events: [Event]) {
  now_ms = @tonight.elapsed_ms
  @recent = @recent.filter(event => now_ms - event.at_ms < recent_ms) + events
  for event in events {
    for cue in mix.cues(event, @tonight.walker.position()) { Speaker.play(cue) }
  }

  narrator.tell(events, @tonight)
}

live rain_gain = if @phase == :playing { mix.rain_gain(@tonight.elapsed_ms) } else { 0.0 }

task follow_the_rain {
  restart on @rain_gain

  Speaker.set_rain(@rain_gain)
}

task pass_the_night {
  run while @phase == :playing

  var timer = Frames()
  while not @tonight.is_over() { advance(await timer.next()) }
  finish(@current)
}

fn finish(played: Playthrough) {
  proved require played.night.is_over()

  narrator.end_night(played.night)
  again = Replay(played.diary)
  show_morning(again, :played(target: @chosen.target, is_saved: records.enter(again)))
}
