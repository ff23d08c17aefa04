// One night, from midnight to morning: the storm, the water and what the player does about them.
import random
import ./account
import ./attic { Attic, Splash, Tip }
import ./drop { Drop }
import ./events { Event, Happening }
import ./presses { Errand, Press }
import ./roof { Bay, Roof, bay_count }
import ./storm { Leak }
import ./tempo { night_ms, pulse_ms }
import ./turns { answered, errand_of, errands_in, keeps_vessel }
import ./vessel { Kind, Vessel }
import ./walker { Side, Walker }
import ./weather { Weather }

// Thunder gives this many pulses' warning between the roof cracking and the first drop.
const warning_pulses = 12

// The vessels start in a row under the window.
const row: [Kind; 5] = [:cup, :crock, :pot, :jar, :pail]

pub type Night {
  pub readonly weather: Weather,
  pub readonly roof: Roof,
  pub readonly attic: Attic,
  pub readonly walker: Walker,
  pub readonly elapsed_ms: Int = 0,
  leaks: List<Leak>,
  // The presses whose turns will come after this walk, with the next one first.
  pub readonly waiting: List<Press> = [],
}
  claim 0 <= @elapsed_ms <= night_ms
  claim every kind: Kind { @attic.number_of(kind) == 1 }
  // The water runs on the same roof that's drawn.
  claim @roof.heights == @weather.roof().heights
  claim @roof.patch_supply == @weather.roof().patch_supply
  // Nothing happens to the water or the roof unless `advance` reports it.
  claim every pub method except [advance] {
    identical(@attic, old @attic) and identical(@roof, old @roof) and @elapsed_ms == old @elapsed_ms
  }
  // Only the player adds a press, and none overtakes another.
  claim every method except [ask, step] { turns.is_rest_of(@waiting, old @waiting) }
  claim every method { @weather == old @weather and @leaks == old @leaks }

pub fn Night.new(weather: Weather, seed: Int) -> Night {
  claim result.weather == weather and result.elapsed_ms == 0 and result.attic.rained == 0
  claim result.roof == weather.roof() and result.waiting.is_empty()

  var rng = random.new(seed), attic = Attic()
  for index, kind in row { attic.furnish(weather.window - 2 + index, kind) }
  leaks = storm.plan_leaks(weather, edit rng)
  Night { weather, roof: weather.roof(), attic, walker: Walker(weather.window), leaks }
}

pub fn Night.is_over(self) -> Bool { @elapsed_ms >= night_ms }

// Going somewhere else calls off all that's waiting.
pub fn Night.walk_to(edit self, bay: Bay) {
  claim @walker.goal == bay
  claim if bay == old @walker.goal { @waiting == old @waiting } else { @waiting.is_empty() }

  if bay != @walker.goal { @call_off() }
  @walker.head_for(bay)
}

pub fn Night.call_off(edit self) {
  claim @waiting.is_empty() and identical(@walker, old @walker)

  @waiting.clear()
}

// A step waits behind other presses, but not behind a walk.
pub fn Night.step(edit self, side: Side) {
  claim if (old @waiting).is_empty() {
    @waiting.is_empty() and @walker.goal == old @walker.after_step(side)
  } else {
    @waiting == old @waiting + [Press.step(side)] and identical(@walker, old @walker)
  }

  if @waiting.is_empty() { @walk_to(@walker.after_step(side)) } else { @waiting.push(:step(side)) }
}

pub fn Night.ask(edit self, errand: Errand) {
  claim @waiting == old @waiting + [Press.errand(errand)] and identical(@walker, old @walker)

  @waiting.push(:errand(errand))
}

pub fn Night.held_water(self) -> Vessel? {
  if @attic.held is some(vessel) and vessel.level > 0 { vessel } else { none }
}

// Lets time pass, up to morning, and returns what happened. It stops at each pulse and at the end
// of each walk, so a slow screen gets the same night as a fast one.
pub fn Night.advance(edit self, ms: Int) -> List<Event> {
  claim @elapsed_ms == min(old @elapsed_ms + max(ms, 0), night_ms)
  claim terminates

  // What's heard is what happened to the water.
  claim account.explain(result, old @attic, @attic)
  claim account.give_true_levels(result, old @attic)

  // Each errand is done or refused once, in the order that it was asked for, or is still waiting.
  // No other is done, and morning drops the rest.
  spec asked = errands_in(old @waiting)
  claim answered(result).size <= asked.size and answered(result) == asked[..answered(result).size]
  claim if @is_over() {
    @waiting.is_empty()
  } else {
    answered(result) + errands_in(@waiting) == asked
  }

  // Only those errands move a vessel or a patch, pour or tip, and the walker was there for each.
  claim turns.explain(result, old self, self)
  claim turns.were_in_reach(result, self)

  // Each is done at the end of its walk, and a hole that can be patched there is.
  claim @is_over() or turns.wait_for_the_walk(old self, self)
  claim turns.stay_put(result, old self, self)
  claim if old @elapsed_ms < night_ms and @walker.has_arrived() {
    turns.patch_if_asked(old self, self)
  }

  if @is_over() {
    @call_off()
    return []
  }

  end = min(@elapsed_ms + ms, night_ms)
  var events = @take_turns()
  while @elapsed_ms < end {
    invariant account.explain(events, old @attic, @attic)

    // The account of each pulse and each arrival is joined to this one, below.
    invariant account.give_true_levels(events, old @attic)
    invariant answered(events) + errands_in(@waiting) == asked
    invariant turns.is_rest_of(@waiting, old @waiting)
    invariant turns.explain(events, old self, self) and turns.were_in_reach(events, self)
    invariant turns.wait_for_the_walk(old self, self)
    invariant turns.stay_put(events, old self, self)
    invariant turns.patch_if_asked(old self, self)

    var span = min(end - @elapsed_ms, pulse_ms - @elapsed_ms % pulse_ms)
    if not @walker.has_arrived() { span = min(span, @walker.ms_from(@walker.goal)) }
    @elapsed_ms += span
    @walker.walk(span)
    spec before_turns = @attic
    done = @take_turns()
    proof account.join(events, done, old @attic, before_turns)
    events.append(done)
    if @elapsed_ms % pulse_ms == 0 {
      spec before_pulse = @attic
      heard = @run_pulse(@elapsed_ms / pulse_ms)
      proof account.join(events, heard, old @attic, before_pulse)
      events.append(heard)
    }
  }

  if @is_over() { @call_off() }
  events
}

fn Night.event(self, bay: Bay, what: Happening) -> Event { Event { at_ms: @elapsed_ms, bay, what } }

fn Night.run_pulse(edit self, pulse: Int) -> List<Event> {
  // The storm holes the boards whose time has come, and does nothing else to the roof.
  claim every bay in 0..bay_count {
    is_due = any leak in @leaks {
      leak.bay == bay and leak.first_pulse == pulse + warning_pulses
    }

    @roof.boards[bay]
      == if is_due and old @roof.boards[bay] == :sound { :holed } else { old @roof.boards[bay] }
  }

  // No vessel moves, and a drip is heard to strike whichever one is in its bay, or else the floor.
  claim every bay in 0..bay_count { keeps_vessel(bay, old @attic, @attic) }
  claim every event in result { account.names_what_it_hit(event, old @attic) }

  // The storm does no errand.
  claim every event in result { errand_of(event.what) is none }
  claim identical(self, Night { ..old self, attic: @attic, roof: @roof })

  // Every drop takes one step on tonight's roof, and each leak that's due lets in a new one.
  spec moved = (old @attic.drops).map(drop => drop.moved(old @roof))
  spec fresh = let_in(old @leaks, pulse)
  claim @attic.drops == moved.filter(drop => not drop.has_landed()) + fresh
  claim @attic.rained == old @attic.rained + fresh.size
  claim account.explain(result, old @attic, @attic)
  claim account.give_true_levels(result, old @attic)

  landings = @attic.flow(@roof)
  var events = landings.map(landing => @event(landing.bay, :landed(landing.splash)))
  prove every at in 0..=landings.size {
    every kind: Kind {
      account.added_to(kind, events[..at]) == attic.caught_by(kind, landings[..at])
    }
  }

  for at, leak in @leaks {
    invariant @attic.drops
      == moved.filter(drop => not drop.has_landed()) + let_in(@leaks[..at], pulse)
    invariant every event in events { account.names_what_it_hit(event, old @attic) }
    invariant @attic.rained == old @attic.rained + let_in(@leaks[..at], pulse).size
    invariant account.explain(events, old @attic, @attic)
    invariant account.give_true_levels(events, old @attic)

    if leak.drips_on(pulse) { @attic.rain(leak.bay) }
    if pulse == leak.first_pulse - warning_pulses {
      @roof.crack(leak.bay)
      events.push(@event(leak.bay, :cracked))
    }
  }

  events
}

spec fn let_in(leaks: [Leak], pulse: Int) -> [Drop] {
  leaks.filter(leak => leak.drips_on(pulse)).map(leak => Drop { bay: leak.bay })
}

// Gives the waiting presses their turns, until one of them begins a walk.
fn Night.take_turns(edit self) -> List<Event> {
  spec is_due = old @walker.has_arrived() and not (old @waiting).is_empty()
  claim is_due or (result.is_empty() and identical(self, old self))

  // It does its part of all that `advance` claims, and takes no time.
  claim terminates
  claim answered(result) + errands_in(@waiting) == errands_in(old @waiting)
  claim turns.explain(result, old self, self) and turns.were_in_reach(result, self)
  claim every event in result { event.at_ms == @elapsed_ms }
  claim @elapsed_ms == old @elapsed_ms and @walker.ms_from(0) == old @walker.ms_from(0)
  claim turns.wait_for_the_walk(old self, self) and turns.stay_put(result, old self, self)
  claim turns.patch_if_asked(old self, self)
  claim @attic.drops == old @attic.drops and @attic.rained == old @attic.rained
  claim account.explain(result, old @attic, @attic)
  claim account.give_true_levels(result, old @attic)

  var events = List<Event>()
  while @walker.has_arrived() and not @waiting.is_empty() {
    invariant account.explain(events, old @attic, @attic)
    invariant account.give_true_levels(events, old @attic)

    // Water can only be poured out of the window, so that errand goes on waiting for the walk
    // there.
    if @waiting[0] == :errand(:pour) and @held_water() is not none {
      @walker.head_for(@weather.window)
      if not @walker.has_arrived() { break }
    }

    prove errands_in(@waiting) == errands_in([@waiting[0]]) + errands_in(@waiting[1..])
    match @waiting.remove(0) {
      :step(side) => @walker.head_for(@walker.after_step(side))
      :errand(errand) => {
        spec before_errand = @attic
        event = @run_errand(errand)
        proof account.join(events, [event], old @attic, before_errand)
        events.push(event)
      }
    }
  }

  events
}

fn Night.run_errand(edit self, errand: Errand) -> Event {
  proved require @walker.has_arrived()
  proved require errand != :pour or @held_water() is none or @walker.goal == @weather.window

  // It's done whenever it can be, right where the walker stands.
  spec here = old @walker.goal
  claim errand_of(result.what) == errand and result.bay == here and result.at_ms == @elapsed_ms
  claim if errand == :swap {
    @attic.held == old @attic.spots[here].vessel and @attic.spots[here].vessel == old @attic.held
  }

  claim if errand == :mend {
    (@roof.boards[here] == :patched) == old @roof.can_patch(here)
  }

  claim if errand == :pour and @attic.held is some(vessel) { vessel.level == 0 }

  // A tip is from the vessel that's carried into the one that stands here, and neither moves.
  spec has_water = old @attic.held is some(vessel) and vessel.level > 0
  spec has_target = old @attic.spots[here].vessel is not none
  claim (result.what is :tipped(_)) == (errand == :tip and has_water and has_target)
  claim if errand == :tip { (result.what == :refused(:nothing_to_tip)) == not has_water }
  claim if result.what is :tipped(tip) {
    old @attic.held == tip.from
      and @attic.held == Vessel { kind: tip.from.kind }
      and @attic.spots[here].vessel == tip.into
      and (tip.spilled == 0 or tip.into.level == tip.into.kind.capacity())
  }

  claim if result.what is :patched(outlet) { outlet == @roof.outlet(here) }

  // Nothing else is, and a refusal changes nothing.
  claim if result.what is :refused(_) { self == old self }
  claim identical(self, Night { ..old self, attic: @attic, roof: @roof })
  claim errand == :mend or identical(@roof, old @roof)
  claim roof.differ_only_at(here, old @roof, @roof)
  claim every bay in 0..bay_count {
    keeps_vessel(bay, old @attic, @attic) or (errand == :swap and bay == here)
  }

  claim every bay in 0..bay_count { bay == here or @attic.spots[bay] == old @attic.spots[bay] }
  claim errand == :tip or @attic.spots[here].spilled == old @attic.spots[here].spilled
  claim @attic.poured == old @attic.poured or (errand == :pour and here == @weather.window)
  claim @attic.drops == old @attic.drops and @attic.rained == old @attic.rained
  claim account.explain([result], old @attic, @attic)
  claim account.give_true_levels([result], old @attic)

  bay = @walker.goal

  // Either vessel that the errand can name is the only one of its kind.
  prove every kind: Kind {
    (if @attic.held is some(item) and item.kind == kind { item.level == @attic.water_in(kind) })
      and (if @attic.spots[bay].vessel is some(item) and item.kind == kind {
        item.level == @attic.water_in(kind)
      })
  } by {
    attic.only_one_holds_it_all(@attic.spots, @attic.held, kind)
  }

  what = match errand {
    :swap => @swap(bay)
    :mend => @mend(bay)
    :pour => @pour()
    :tip => @tip(bay)
  }

  @event(bay, what)
}

fn Night.swap(edit self, bay: Bay) -> Happening {
  @attic.swap(bay)
  if @attic.held is some(vessel) { return :lifted(vessel) }
  :set_down(@attic.spots[bay].vessel else return :refused(:nothing_to_lift))
}

fn Night.mend(edit self, bay: Bay) -> Happening {
  if @roof.downhill(bay) is none { return :refused(:low_point) }
  match @roof.boards[bay] {
    :sound => :refused(:no_hole)
    :holed if @roof.spare_patches() == 0 => :refused(:no_patches)
    :holed => {
      @roof.patch(bay)
      :patched(@roof.outlet(bay))
    }
    :patched => {
      @roof.pry_off(bay)
      :pried_off
    }
  }
}

fn Night.pour(edit self) -> Happening {
  emptied = @held_water() else return :refused(:nothing_to_pour)
  @attic.pour()
  :poured(emptied)
}

fn Night.tip(edit self, bay: Bay) -> Happening {
  if @held_water() is none { return :refused(:nothing_to_tip) }
  if @attic.spots[bay].vessel is none { return :refused(:nothing_to_tip_into) }
  :tipped(@attic.tip(bay))
}
