// One night, from midnight to morning. This file has its state, its clock and its storm, and its
// parts have what the player does about them.
import random
import ./account
import ./attic { Attic }
import ./drop { Drop }
import ./events { Event, Happening }
import ./presses { Errand, Press }
import ./roof { Bay, Roof, bay_count }
import ./storm { Leak }
import ./tempo { night_ms, pulse_ms }
import ./turns { answered, errand_of, errands_in, keeps_vessel }
import ./vessel { Kind, Vessel }
import ./walker { Side, Walker }
import ./weather { Weather }

part queue, errands

// Thunder gives this many pulses' warning between the roof cracking and the first drop.
const warning_pulses = 12

// The vessels start in a row under the window.
const row: [Kind; 5] = [:cup, :crock, :pot, :jar, :pail]

pub type Night {
  pub readonly weather: Weather,
  pub readonly roof: Roof,
  pub readonly attic: Attic,
  pub readonly walker: Walker,
  pub readonly elapsed_ms: Int = 0,
  leaks: List<Leak>,
  // The presses whose turns will come after this walk, with the next one first.
  pub readonly waiting: List<Press> = [],
}
  claim 0 <= @elapsed_ms <= night_ms
  claim every kind: Kind { @attic.number_of(kind) == 1 }
  // The water runs on the same roof that's drawn.
  claim @roof.heights == @weather.roof().heights
  claim @roof.patch_supply == @weather.roof().patch_supply
  // Nothing happens to the water or the roof unless `advance` reports it.
  claim every pub method except [advance] {
    identical(@attic, old @attic) and identical(@roof, old @roof) and @elapsed_ms == old @elapsed_ms
  }
  // Only the player adds a press, and none overtakes another.
  claim every method except [ask, step] { turns.is_rest_of(@waiting, old @waiting) }
  claim every method { @weather == old @weather and @leaks == old @leaks }

pub fn Night.new(weather: Weather, seed: Int) -> Night {
  claim result.weather == weather and result.elapsed_ms == 0 and result.attic.rained == 0
  claim result.roof == weather.roof() and result.waiting.is_empty()

  var rng = random.new(seed), attic = Attic()
  for index, kind in row { attic.furnish(weather.window - 2 + index, kind) }
  leaks = storm.plan_leaks(weather, edit rng)
  Night { weather, roof: weather.roof(), attic, walker: Walker(weather.window), leaks }
}

pub fn Night.is_over(self) -> Bool { @elapsed_ms >= night_ms }

// Lets time pass, up to morning, and returns what happened. It stops at each pulse and at the end
// of each walk, so a slow screen gets the same night as a fast one.
pub fn Night.advance(edit self, ms: Int) -> List<Event> {
  claim @elapsed_ms == min(old @elapsed_ms + max(ms, 0), night_ms)
  claim terminates

  // What's heard is what happened to the water.
  claim account.add_up(result, old @attic, @attic)
  claim account.give_true_levels(result, old @attic)

  // Each errand is done or refused once, in the order that it was asked for, or is still waiting.
  // No other is done, and morning drops the rest.
  spec asked = errands_in(old @waiting)
  claim answered(result).size <= asked.size and answered(result) == asked[..answered(result).size]
  claim if @is_over() {
    @waiting.is_empty()
  } else {
    answered(result) + errands_in(@waiting) == asked
  }

  // Only those errands move a vessel or a patch, pour or tip, and the walker was there for each.
  claim turns.only_errands_move_things(result, old self, self)
  claim turns.were_in_reach(result, self)

  // Each is done at the end of its walk, and a hole that can be patched there is. turns.stet says
  // what the last two of these add to the rest.
  claim @is_over() or turns.wait_for_the_walk(old self, self)
  claim turns.only_steps_and_pours_lead_on(result, old self, self)
  claim if old @elapsed_ms < night_ms and @walker.has_arrived() {
    turns.lone_patch_is_not_refused(old self, self)
  }

  if @is_over() {
    @call_off()
    return []
  }

  end = min(@elapsed_ms + ms, night_ms)
  var events = @take_turns()
  while @elapsed_ms < end {
    invariant account.add_up(events, old @attic, @attic)

    // The account of each pulse and each arrival is joined to this one, below.
    invariant account.give_true_levels(events, old @attic)
    invariant answered(events) + errands_in(@waiting) == asked
    invariant turns.is_rest_of(@waiting, old @waiting)
    invariant turns.only_errands_move_things(events, old self, self)
      and turns.were_in_reach(events, self)
    invariant turns.wait_for_the_walk(old self, self)
    invariant turns.only_steps_and_pours_lead_on(events, old self, self)
    invariant turns.lone_patch_is_not_refused(old self, self)

    var span = min(end - @elapsed_ms, pulse_ms - @elapsed_ms % pulse_ms)
    if not @walker.has_arrived() { span = min(span, @walker.ms_from(@walker.goal)) }
    @elapsed_ms += span
    @walker.walk(span)
    spec before_turns = @attic
    done = @take_turns()
    proof account.join(events, done, old @attic, before_turns)
    events.append(done)
    if @elapsed_ms % pulse_ms == 0 {
      spec before_pulse = @attic
      heard = @run_pulse(@elapsed_ms / pulse_ms)
      proof account.join(events, heard, old @attic, before_pulse)
      events.append(heard)
    }
  }

  if @is_over() { @call_off() }
  events
}

fn Night.event(self, bay: Bay, what: Happening) -> Event { Event { at_ms: @elapsed_ms, bay, what } }

fn Night.run_pulse(edit self, pulse: Int) -> List<Event> {
  // The storm holes the boards whose time has come, and does nothing else to the roof.
  claim every bay in 0..bay_count {
    is_due = any leak in @leaks {
      leak.bay == bay and leak.first_pulse == pulse + warning_pulses
    }

    @roof.boards[bay]
      == if is_due and old @roof.boards[bay] == :sound { :holed } else { old @roof.boards[bay] }
  }

  // No vessel moves, and a drip is heard to strike whichever one is in its bay, or else the floor.
  claim every bay in 0..bay_count { keeps_vessel(bay, old @attic, @attic) }
  claim every event in result { account.names_what_it_hit(event, old @attic) }

  // The storm does no errand.
  claim every event in result { errand_of(event.what) is none }
  claim identical(self, Night { ..old self, attic: @attic, roof: @roof })

  // Every drop takes one step on tonight's roof, and each leak that's due lets in a new one.
  spec moved = (old @attic.drops).map(drop => drop.moved(old @roof))
  spec fresh = let_in(old @leaks, pulse)
  claim @attic.drops == moved.filter(drop => not drop.has_landed()) + fresh
  claim @attic.rained == old @attic.rained + fresh.size
  claim account.add_up(result, old @attic, @attic)
  claim account.give_true_levels(result, old @attic)

  landings = @attic.flow(@roof)
  var events = landings.map(landing => @event(landing.bay, :landed(landing.impact)))
  prove every at in 0..=landings.size {
    every kind: Kind {
      account.added_to(kind, events[..at]) == attic.caught_by(kind, landings[..at])
    }
  }

  for at, leak in @leaks {
    invariant @attic.drops
      == moved.filter(drop => not drop.has_landed()) + let_in(@leaks[..at], pulse)
    invariant every event in events { account.names_what_it_hit(event, old @attic) }
    invariant @attic.rained == old @attic.rained + let_in(@leaks[..at], pulse).size
    invariant account.add_up(events, old @attic, @attic)
    invariant account.give_true_levels(events, old @attic)

    if leak.drips_on(pulse) { @attic.rain(leak.bay) }
    if pulse == leak.first_pulse - warning_pulses {
      @roof.crack(leak.bay)
      events.push(@event(leak.bay, :cracked))
    }
  }

  events
}

spec fn let_in(leaks: [Leak], pulse: Int) -> [Drop] {
  leaks.filter(leak => leak.drips_on(pulse)).map(leak => Drop { bay: leak.bay })
}
