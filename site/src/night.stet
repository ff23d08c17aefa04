// One night, from midnight to morning: the storm, the water and what the player does about them.
import random
import ./account
import ./attic { Attic, Splash }
import ./drop { Drop }
import ./roof { Bay, Roof, bay_count }
import ./storm { Leak }
import ./tempo { night_ms, pulse_ms }
import ./vessel { Kind, Vessel }
import ./walker { Side, Walker }
import ./weather { Weather }

// Thunder gives this many pulses' warning between the roof cracking and the first drop.
const warning_pulses = 12

// The vessels start in a row under the window.
const row: [Kind; 5] = [:cup, :crock, :pot, :jar, :pail]

pub type Errand = swap | mend | pour

// What a key or a button asks for.
pub type Press = step(Side) | errand(Errand)

pub type Refusal = nothing_to_lift | nothing_to_pour | no_hole | low_point | no_patches

pub type Happening =
  | cracked
  | landed(Splash)
  | lifted(Vessel)
  | set_down(Vessel)
  | poured(Vessel)
  | patched(outlet: Bay)
  | pried_off
  | refused(Refusal)

pub data Event { at_ms: Int, bay: Bay, what: Happening }

pub type Night {
  pub readonly weather: Weather,
  pub readonly roof: Roof,
  pub readonly attic: Attic,
  pub readonly walker: Walker,
  pub readonly elapsed_ms: Int = 0,
  leaks: List<Leak>,
  // What the walker will do on arriving.
  errand: Errand? = none,
}
  claim 0 <= @elapsed_ms <= night_ms
  claim every kind: Kind { @attic.number_of(kind) == 1 }
  // The water runs on the same roof that's drawn.
  claim @roof.heights == @weather.roof().heights
  claim @roof.patch_supply == @weather.roof().patch_supply
  // Whoever means to pour is on the way to the window.
  claim if @errand == :pour and @attic.held is some(vessel) and vessel.level > 0 {
    @walker.goal == @weather.window
  }
  // Nothing happens to the water or the roof unless `advance` reports it.
  claim every pub method except [advance] {
    identical(@attic, old @attic) and identical(@roof, old @roof) and @elapsed_ms == old @elapsed_ms
  }
  // Only the player thinks of an errand.
  claim every method except [ask] { @errand is none or @errand == old @errand }
  claim every method { @weather == old @weather and @leaks == old @leaks }

pub fn Night.new(weather: Weather, seed: Int) -> Night {
  claim result.weather == weather and result.elapsed_ms == 0 and result.attic.rained == 0
  claim result.roof == weather.roof() and result.errand is none

  var rng = random.new(seed), attic = Attic()
  for index, kind in row { attic.furnish(weather.window - 2 + index, kind) }
  leaks = storm.plan_leaks(weather, edit rng)
  Night { weather, roof: weather.roof(), attic, walker: Walker(weather.window), leaks }
}

pub fn Night.is_over(self) -> Bool { @elapsed_ms >= night_ms }

// Going somewhere else calls off the errand.
pub fn Night.walk_to(edit self, bay: Bay) {
  claim @walker.goal == bay and @errand == if bay == old @walker.goal { old @errand } else { none }

  if bay != @walker.goal { @errand = none }
  @walker.head_for(bay)
}

pub fn Night.step(edit self, side: Side) { @walk_to(@walker.after_step(side)) }

// Water can only be poured out of the window, so that errand begins with a walk.
pub fn Night.ask(edit self, errand: Errand) {
  claim @errand == errand and (errand == :pour or identical(@walker, old @walker))

  if errand == :pour and @held_water() is not none { @walk_to(@weather.window) }
  @errand = errand
}

pub fn Night.held_water(self) -> Vessel? {
  if @attic.held is some(vessel) and vessel.level > 0 { vessel } else { none }
}

// Lets time pass, up to morning, and returns what happened. It stops at each pulse, so a slow
// screen gets the same night as a fast one.
pub fn Night.advance(edit self, ms: Int) -> List<Event> {
  claim @elapsed_ms == min(old @elapsed_ms + max(ms, 0), night_ms)
  claim terminates

  // What's heard is what happened to the water.
  claim account.explain(result, old @attic, @attic)
  claim account.give_true_levels(result, old @attic)

  // A patch goes on or comes off only when the player has asked, and right above them.
  claim every bay in 0..bay_count {
    keeps_patch(bay, old @roof, @roof) or (old @errand == :mend and @has_done_errand_at(bay))
  }

  // Water is poured away only when the player has asked, and is at the window.
  claim @attic.poured == old @attic.poured
    or (old @errand == :pour and @has_done_errand_at(@weather.window))

  // A vessel stays where it's put, until the player asks for it there.
  claim every bay in 0..bay_count {
    keeps_vessel(bay, old @attic, @attic) or (old @errand == :swap and @has_done_errand_at(bay))
  }

  // An errand waits for the walker to arrive, and no longer. If it's to patch a hole, that's done.
  claim @walker.goal == old @walker.goal
  claim if old @elapsed_ms < night_ms {
    @errand == if @walker.has_arrived() { none } else { old @errand }
  }

  spec means_to_patch = old @errand == :mend and old @roof.can_patch(@walker.goal)
  claim if means_to_patch and @errand is none { @roof.boards[@walker.goal] == :patched }

  if @is_over() { return [] }
  end = min(@elapsed_ms + ms, night_ms)
  var events = @run_errand()
  while @elapsed_ms < end {
    invariant account.explain(events, old @attic, @attic)

    // Each pulse's account is joined to this one, below.
    invariant account.give_true_levels(events, old @attic)
    invariant @walker.goal == old @walker.goal
    invariant @errand == if @walker.has_arrived() { none } else { old @errand }
    invariant if means_to_patch and @errand is none { @roof.boards[@walker.goal] == :patched }
    invariant if means_to_patch and @errand is not none { @roof.can_patch(@walker.goal) }
    invariant every bay in 0..bay_count {
      keeps_vessel(bay, old @attic, @attic) or (old @errand == :swap and @has_done_errand_at(bay))
    }

    invariant every bay in 0..bay_count {
      keeps_patch(bay, old @roof, @roof) or (old @errand == :mend and @has_done_errand_at(bay))
    }

    invariant @attic.poured == old @attic.poured
      or (old @errand == :pour and @has_done_errand_at(@weather.window))

    step = min(end - @elapsed_ms, pulse_ms - @elapsed_ms % pulse_ms)
    @elapsed_ms += step
    @walker.walk(step)
    events.append(@run_errand())
    if @elapsed_ms % pulse_ms == 0 {
      spec before_pulse = @attic
      heard = @run_pulse(@elapsed_ms / pulse_ms)
      proof account.join(events, heard, old @attic, before_pulse)
      events.append(heard)
    }
  }

  events
}

spec fn keeps_patch(bay: Bay, before: Roof, after: Roof) -> Bool {
  (after.boards[bay] == :patched) == (before.boards[bay] == :patched)
}

spec fn keeps_vessel(bay: Bay, before: Attic, after: Attic) -> Bool {
  after.spots[bay].vessel?.kind == before.spots[bay].vessel?.kind
}

spec fn Night.has_done_errand_at(self, bay: Bay) -> Bool {
  @errand is none and @walker.has_arrived() and @walker.goal == bay
}

fn Night.event(self, bay: Bay, what: Happening) -> Event { Event { at_ms: @elapsed_ms, bay, what } }

fn Night.run_pulse(edit self, pulse: Int) -> List<Event> {
  // The storm holes the boards whose time has come, and does nothing else to the roof.
  claim every bay in 0..bay_count {
    is_due = any leak in @leaks {
      leak.bay == bay and leak.first_pulse == pulse + warning_pulses
    }

    @roof.boards[bay]
      == if is_due and old @roof.boards[bay] == :sound { :holed } else { old @roof.boards[bay] }
  }

  // No vessel moves, and a drip is heard to strike whichever one is in its bay, or else the floor.
  claim every bay in 0..bay_count { keeps_vessel(bay, old @attic, @attic) }
  claim every event in result { account.names_what_it_hit(event, old @attic) }

  // Every drop takes one step on tonight's roof, and each leak that's due lets in a new one.
  spec moved = (old @attic.drops).map(drop => drop.moved(old @roof))
  spec fresh = let_in(old @leaks, pulse)
  claim @attic.drops == moved.filter(drop => not drop.has_landed()) + fresh
  claim @attic.rained == old @attic.rained + fresh.size
  claim account.explain(result, old @attic, @attic)
  claim account.give_true_levels(result, old @attic)

  landings = @attic.flow(@roof)
  var events = landings.map(landing => @event(landing.bay, :landed(landing.splash)))
  prove every at in 0..=landings.size {
    every kind: Kind {
      account.added_to(kind, events[..at]) == attic.caught_by(kind, landings[..at])
    }
  }

  for at, leak in @leaks {
    invariant @attic.drops
      == moved.filter(drop => not drop.has_landed()) + let_in(@leaks[..at], pulse)
    invariant every event in events { account.names_what_it_hit(event, old @attic) }
    invariant @attic.rained == old @attic.rained + let_in(@leaks[..at], pulse).size
    invariant account.explain(events, old @attic, @attic)
    invariant account.give_true_levels(events, old @attic)

    if leak.drips_on(pulse) { @attic.rain(leak.bay) }
    if pulse == leak.first_pulse - warning_pulses {
      @roof.crack(leak.bay)
      events.push(@event(leak.bay, :cracked))
    }
  }

  events
}

spec fn let_in(leaks: [Leak], pulse: Int) -> [Drop] {
  leaks.filter(leak => leak.drips_on(pulse)).map(leak => Drop { bay: leak.bay })
}

fn Night.run_errand(edit self) -> List<Event> {
  // An errand is done once, as soon as the walker is there.
  spec is_due = old @walker.has_arrived() and old @errand is not none
  claim if is_due {
    result.size == 1 and @errand is none
  } else {
    result.is_empty() and identical(self, old self)
  }

  // It's done whenever it can be.
  spec here = old @walker.goal
  claim if is_due and old @errand == :swap {
    @attic.held == old @attic.spots[here].vessel and @attic.spots[here].vessel == old @attic.held
  }

  claim if is_due and old @errand == :mend {
    (@roof.boards[here] == :patched) == old @roof.can_patch(here)
  }

  claim if is_due and old @errand == :pour and @attic.held is some(vessel) { vessel.level == 0 }
  claim every event in result {
    event.bay == here and if event.what is :patched(outlet) { outlet == @roof.outlet(here) }
  }

  // Nothing else is.
  claim identical(@walker, old @walker) and @elapsed_ms == old @elapsed_ms
  claim old @errand == :mend or identical(@roof, old @roof)
  claim roof.differ_only_at(@walker.goal, old @roof, @roof)
  claim every bay in 0..bay_count {
    keeps_vessel(bay, old @attic, @attic) or (old @errand == :swap and bay == here)
  }

  claim @attic.poured == old @attic.poured
    or (old @errand == :pour and @walker.goal == @weather.window)
  claim @attic.drops == old @attic.drops and @attic.rained == old @attic.rained
  claim account.explain(result, old @attic, @attic)
  claim account.give_true_levels(result, old @attic)

  if not @walker.has_arrived() { return [] }
  errand = @errand.take() else return []
  bay = @walker.goal

  // Either vessel that the errand can name is the only one of its kind.
  prove every kind: Kind {
    (if @attic.held is some(item) and item.kind == kind { item.level == @attic.water_in(kind) })
      and (if @attic.spots[bay].vessel is some(item) and item.kind == kind {
        item.level == @attic.water_in(kind)
      })
  } by {
    attic.only_one_holds_it_all(@attic.spots, @attic.held, kind)
  }

  what = match errand {
    :swap => @swap(bay)
    :mend => @mend(bay)
    :pour => @pour()
  }

  [@event(bay, what)]
}

fn Night.swap(edit self, bay: Bay) -> Happening {
  proved require @errand is none

  @attic.swap(bay)
  if @attic.held is some(vessel) { return :lifted(vessel) }
  :set_down(@attic.spots[bay].vessel else return :refused(:nothing_to_lift))
}

fn Night.mend(edit self, bay: Bay) -> Happening {
  if @roof.downhill(bay) is none { return :refused(:low_point) }
  match @roof.boards[bay] {
    :sound => :refused(:no_hole)
    :holed if @roof.spare_patches() == 0 => :refused(:no_patches)
    :holed => {
      @roof.patch(bay)
      :patched(@roof.outlet(bay))
    }
    :patched => {
      @roof.pry_off(bay)
      :pried_off
    }
  }
}

fn Night.pour(edit self) -> Happening {
  emptied = @held_water() else return :refused(:nothing_to_pour)
  @attic.pour()
  :poured(emptied)
}
