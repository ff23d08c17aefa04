// One night, from midnight to morning: the storm, the water and what the player does about them.
import random
import ./attic { Attic, Splash }
import ./roof { Bay, Roof }
import ./storm { Leak }
import ./tempo { night_ms, pulse_ms }
import ./vessel { Kind, Vessel }
import ./walker { Walker }
import ./weather { Weather }

// Thunder gives this many pulses' warning between the roof cracking and the first drop.
const warning_pulses = 12

// The vessels start in a row under the window.
const row: [Kind; 5] = [:cup, :crock, :pot, :jar, :pail]

pub type Errand = swap | mend | pour

pub type Refusal = nothing_to_lift | nothing_to_pour | no_hole | low_point | no_patches

pub type Happening =
  | cracked
  | landed(Splash)
  | lifted(Vessel)
  | set_down(Vessel)
  | poured(Vessel)
  | patched(outlet: Bay)
  | pried_off
  | refused(Refusal)

pub data Event { at_ms: Int, bay: Bay, what: Happening }

pub type Night {
  pub readonly weather: Weather,
  pub readonly roof: Roof,
  pub readonly attic: Attic,
  pub readonly walker: Walker,
  pub readonly elapsed_ms: Int = 0,
  leaks: List<Leak>,
  // What the walker will do on arriving.
  errand: Errand? = none,
}

pub fn Night.new(weather: Weather, seed: Int) -> Night {
  var rng = random.new(seed), attic = Attic()
  for index, kind in row { attic.furnish(weather.window - 2 + index, kind) }
  leaks = storm.plan_leaks(weather, edit rng)
  Night { weather, roof: weather.roof(), attic, walker: Walker(weather.window), leaks }
}

pub fn Night.is_over(self) -> Bool { @elapsed_ms >= night_ms }

// Going somewhere else calls off the errand.
pub fn Night.walk_to(edit self, bay: Bay) {
  if bay != @walker.goal { @errand = none }
  @walker.head_for(bay)
}

// Water can only be poured out of the window, so that errand begins with a walk.
pub fn Night.ask(edit self, errand: Errand) {
  if errand == :pour and @held_water() is not none { @walk_to(@weather.window) }
  @errand = errand
}

pub fn Night.held_water(self) -> Vessel? {
  if @attic.held is some(vessel) and vessel.level > 0 { vessel } else { none }
}

// Lets time pass, up to morning, and returns what happened. It stops at each pulse, so a slow
// screen gets the same night as a fast one.
pub fn Night.advance(edit self, ms: Int) -> List<Event> {
  if @is_over() { return [] }
  end = min(@elapsed_ms + ms, night_ms)
  var events = @run_errand()
  while @elapsed_ms < end {
    step = min(end - @elapsed_ms, pulse_ms - @elapsed_ms % pulse_ms)
    @elapsed_ms += step
    @walker.walk(step)
    events.append(@run_errand())
    if @elapsed_ms % pulse_ms == 0 { events.append(@run_pulse(@elapsed_ms / pulse_ms)) }
  }

  events
}

fn Night.event(self, bay: Bay, what: Happening) -> Event { Event { at_ms: @elapsed_ms, bay, what } }

fn Night.run_pulse(edit self, pulse: Int) -> List<Event> {
  landings = @attic.flow(@roof)
  var events = landings.map(landing => @event(landing.bay, :landed(landing.splash)))
  for leak in @leaks {
    if leak.drips_on(pulse) { @attic.rain(leak.bay) }
    if pulse == leak.first_pulse - warning_pulses {
      @roof.crack(leak.bay)
      events.push(@event(leak.bay, :cracked))
    }
  }

  events
}

fn Night.run_errand(edit self) -> List<Event> {
  if not @walker.has_arrived() { return [] }
  errand = @errand.take() else return []
  bay = @walker.goal
  what = match errand {
    :swap => @swap(bay)
    :mend => @mend(bay)
    :pour => @pour()
  }

  [@event(bay, what)]
}

fn Night.swap(edit self, bay: Bay) -> Happening {
  @attic.swap(bay)
  if @attic.held is some(vessel) { return :lifted(vessel) }
  :set_down(@attic.spots[bay].vessel else return :refused(:nothing_to_lift))
}

fn Night.mend(edit self, bay: Bay) -> Happening {
  if @roof.downhill(bay) is none { return :refused(:low_point) }
  match @roof.boards[bay] {
    :sound => :refused(:no_hole)
    :holed if @roof.spare_patches() == 0 => :refused(:no_patches)
    :holed => {
      @roof.patch(bay)
      :patched(@roof.outlet(bay))
    }
    :patched => {
      @roof.pry_off(bay)
      :pried_off
    }
  }
}

fn Night.pour(edit self) -> Happening {
  emptied = @held_water() else return :refused(:nothing_to_pour)
  @attic.pour()
  :poured(emptied)
}
