// A slow, plain night, written from README.md, to play beside the real one. It shares only the
// roof's shape and the storm's plan with it. It checks what no claim does: that every pulse is run
// once, and that each walk and errand takes just as long as it should.
import random { Rng }
import ./night { Errand, Event, Happening, Night }
import ./storm { Leak }
import ./vessel { Kind, Vessel }
import ./weather { Weather }

data Bead { bay: Int, pulses_in_air: Int = 0 }

data Model {
  heights: List<Int>,
  leaks: List<Leak>,
  window: Int,
  spare_patches: Int,
  standing: Map<Int, Vessel>,
  // In milliseconds' walk from the left wall, at 260 to a bay.
  place: Int,
  goal: Int,
  errand: Errand? = none,
  held: Vessel? = none,
  holes: Set<Int> = Set(),
  patches: Set<Int> = Set(),
  beads: List<Bead> = [],
  ms: Int = 0,
  events: List<Event> = [],
}

fn Model.new(forecast: Weather, seed: Int) -> Model {
  var rng = random.new(seed)
  window = forecast.window
  row = [(-2, Kind.cup), (-1, Kind.crock), (0, Kind.pot), (1, Kind.jar), (2, Kind.pail)]
  Model {
    heights: forecast.roof().heights.map(height => Int(height)),
    leaks: storm.plan_leaks(forecast, edit rng),
    window,
    spare_patches: forecast.roof().patch_supply,
    standing: Map.of(row, ((offset, kind)) => (window + offset, Vessel { kind })),
    place: window * 260,
    goal: window,
  }
}

fn Model.walk_to(edit self, bay: Int) {
  if bay != @goal { @errand = none }
  @goal = bay
}

fn Model.ask(edit self, errand: Errand) {
  if errand == :pour and (@held?.level else 0) > 0 { @goal = @window }
  @errand = errand
}

fn Model.advance(edit self, ms: Int) -> List<Event> {
  @try_errand()
  at_once = replace(edit @events, [])
  for _ in 0..min(ms, 172_800 - @ms) {
    @ms += 1
    @place += (@goal * 260 - @place).clamp(-1, 1)
    @try_errand()
    if @ms % 150 == 0 { @pulse(@ms / 150) }
  }

  // The real night notices an arrival at the next pulse or the end of the frame. That may change an
  // errand's time, but nothing else.
  for edit event in @events { event.at_ms = min(event.at_ms.round_up(150), @ms) }
  at_once + replace(edit @events, [])
}

fn Model.report(edit self, bay: Int, what: Happening) {
  @events.push(Event { at_ms: @ms, bay, what })
}

// Of equals, min_by takes the first, so water stays on the level and goes left from an even ridge.
fn Model.lowest_near(self, bay: Int) -> Int {
  [bay, max(bay - 1, 0), min(bay + 1, 12)].min_by(near => @heights[near]) else bay
}

fn Model.pulse(edit self, pulse: Int) {
  for bead in replace(edit @beads, []) {
    is_at_hole = @holes.has(bead.bay) and not @patches.has(bead.bay)
    if bead.pulses_in_air == 0 and not is_at_hole and @lowest_near(bead.bay) != bead.bay {
      @beads.push(Bead { bay: @lowest_near(bead.bay) })
    } else if bead.pulses_in_air < 2 {
      @beads.push(Bead { bay: bead.bay, pulses_in_air: bead.pulses_in_air + 1 })
    } else {
      @land(bead.bay)
    }
  }

  for leak in copy @leaks {
    if leak.drips_on(pulse) { @beads.push(Bead { bay: leak.bay }) }
    if pulse + 12 == leak.first_pulse {
      @holes.add(leak.bay)
      @report(leak.bay, :cracked)
    }
  }
}

fn Model.land(edit self, bay: Int) {
  item = @standing.get(bay) else return @report(bay, :landed(:missed))
  capacity = [24, 40, 56, 72, 96][Int(item.kind)]
  if item.level == capacity { return @report(bay, :landed(:overflowed(item))) }
  fuller = Vessel { kind: item.kind, level: item.level + 1 }
  @standing[bay] = fuller
  @report(bay, :landed(:caught(fuller)))
}

fn Model.try_errand(edit self) {
  if @place != @goal * 260 { return }
  errand = @errand.take() else return
  what = match errand {
    :swap => @swap()
    :mend => @mend()
    :pour => @pour()
  }

  @report(@goal, what)
}

fn Model.swap(edit self) -> Happening {
  carried = replace(edit @held, @standing.swap_remove(@goal))
  if carried is some(item) { @standing[@goal] = item }
  match (@held, carried) {
    (some(item), _) => :lifted(item)
    (none, some(item)) => :set_down(item)
    (none, none) => :refused(:nothing_to_lift)
  }
}

fn Model.mend(edit self) -> Happening {
  if @patches.swap_remove(@goal) {
    @spare_patches += 1
    return :pried_off
  }

  if @lowest_near(@goal) == @goal { return :refused(:low_point) }
  if not @holes.has(@goal) { return :refused(:no_hole) }
  if @spare_patches == 0 { return :refused(:no_patches) }
  @spare_patches -= 1
  @patches.add(@goal)
  var outlet = @goal
  for _ in 0..13 {
    if @patches.has(outlet) or not @holes.has(outlet) { outlet = @lowest_near(outlet) }
  }

  :patched(outlet)
}

fn Model.pour(edit self) -> Happening {
  item = @held else return :refused(:nothing_to_pour)
  if item.level == 0 { return :refused(:nothing_to_pour) }
  @held = Vessel { kind: item.kind }
  :poured(item)
}

// Mostly a leak or a vessel, since little comes of going anywhere else.
fn somewhere(model: Model, edit rng: Rng) -> Int {
  bays = model.leaks.map(leak => Int(leak.bay)) + model.standing.keys() + [rng.below(13)]
  bays[rng.below(bays.size)]
}

// Plays both nights to the end, as a restless player might, and returns all that happened.
fn play_both(forecast: Weather, seed: Int) -> List<Event> {
  var real = Night(forecast, seed), model = Model(forecast, seed)
  var rng = random.new(seed + 1), history = List<Event>()
  while not real.is_over() {
    if rng.below(4) > 0 {
      bay = somewhere(model, edit rng)
      real.walk_to(bay)
      model.walk_to(bay)
    }

    if Errand.all.get(rng.below(4)) is some(errand) {
      real.ask(errand)
      model.ask(errand)
    }

    ms = [0, 17, 260, rng.below(3000)][rng.below(4)]
    events = real.advance(ms)
    expect events == model.advance(ms)
    expect real.attic.drops.map(drop => Int(drop.bay)) == model.beads.map(bead => bead.bay)
    expect real.walker.position() == F64(model.place) / 260.0
    expect real.roof.spare_patches() == model.spare_patches
    history.append(events)
  }

  expect model.ms == 172_800 and real.attic.drops.is_empty()
  history
}

test "a whole night agrees with the plain one" (forecast: Weather, seed: u32) {
  _ = play_both(forecast, seed)
}

test "the restless player meets every kind of event" {
  seen = [1, 2, 3].flat_map(seed => play_both(:downpour, seed)).map(event => event.what)
  expect seen.any(what => what is :landed(:overflowed(_))) and seen.has(:landed(:missed))
  expect seen.any(what => what is :poured(_)) and seen.any(what => what is :set_down(_))
  expect seen.any(what => what is :patched(_)) and seen.has(:pried_off)
  expect night.Refusal.all.all(reason => seen.has(:refused(reason)))
}
