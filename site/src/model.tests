// A slow, plain night, written from README.md, to play beside the real one. It shares only the
// roof's shape and the storm's plan with it. It checks what no claim does: that every pulse is run
// once, and that each walk and errand takes just as long as it should.
import random { Rng }
import ./attic { Tip }
import ./events { Event, Happening, Refusal }
import ./night { Night }
import ./presses { Errand, Press }
import ./storm { Leak }
import ./vessel { Kind, Vessel }
import ./walker { Side }
import ./weather { Weather }

data Bead { bay: Int, pulses_in_air: Int = 0 }

data Model {
  heights: List<Int>,
  leaks: List<Leak>,
  window: Int,
  spare_patches: Int,
  standing: Map<Int, Vessel>,
  // In milliseconds' walk from the left wall, at 260 to a bay.
  place: Int,
  goal: Int,
  waiting: List<Press> = [],
  held: Vessel? = none,
  holes: Set<Int> = Set(),
  patches: Set<Int> = Set(),
  beads: List<Bead> = [],
  ms: Int = 0,
  events: List<Event> = [],
}

fn Model.new(forecast: Weather, seed: Int) -> Model {
  var rng = random.new(seed)
  window = forecast.window
  row = [(-2, Kind.cup), (-1, Kind.crock), (0, Kind.pot), (1, Kind.jar), (2, Kind.pail)]
  Model {
    heights: forecast.roof().heights.map(height => Int(height)),
    leaks: storm.plan_leaks(forecast, edit rng),
    window,
    spare_patches: forecast.roof().patch_supply,
    standing: Map.of(row, ((offset, kind)) => (window + offset, Vessel { kind })),
    place: window * 260,
    goal: window,
  }
}

fn Model.walk_to(edit self, bay: Int) {
  if bay != @goal { @waiting = [] }
  @goal = bay
}

fn Model.step(edit self, side: Side) {
  if not @waiting.is_empty() { return @waiting.push(:step(side)) }
  @goal += side

  // Someone who turns round goes back to the last bay that they passed.
  while side * (@goal * 260 - @place) < 0 { @goal += side }
  @goal = @goal.clamp(0, 12)
}

fn Model.advance(edit self, ms: Int) -> List<Event> {
  while @try_press() {}
  for _ in 0..min(ms, 172_800 - @ms) {
    @ms += 1
    @place += (@goal * 260 - @place).clamp(-1, 1)
    while @try_press() {}
    if @ms % 150 == 0 { @pulse(@ms / 150) }
  }

  if @ms == 172_800 { @waiting = [] }
  replace(edit @events, [])
}

fn Model.report(edit self, bay: Int, what: Happening) {
  @events.push(Event { at_ms: @ms, bay, what })
}

// Of equals, min_by takes the first, so water stays on the level and goes left from an even ridge.
fn Model.lowest_near(self, bay: Int) -> Int {
  [bay, max(bay - 1, 0), min(bay + 1, 12)].min_by(near => @heights[near]) else bay
}

fn Model.pulse(edit self, pulse: Int) {
  for bead in replace(edit @beads, []) {
    is_at_hole = @holes.has(bead.bay) and not @patches.has(bead.bay)
    if bead.pulses_in_air == 0 and not is_at_hole and @lowest_near(bead.bay) != bead.bay {
      @beads.push(Bead { bay: @lowest_near(bead.bay) })
    } else if bead.pulses_in_air < 2 {
      @beads.push(Bead { bay: bead.bay, pulses_in_air: bead.pulses_in_air + 1 })
    } else {
      @land(bead.bay)
    }
  }

  for leak in copy @leaks {
    if leak.drips_on(pulse) { @beads.push(Bead { bay: leak.bay }) }
    if pulse + 12 == leak.first_pulse {
      @holes.add(leak.bay)
      @report(leak.bay, :cracked)
    }
  }
}

fn Model.land(edit self, bay: Int) {
  item = @standing.get(bay) else return @report(bay, :landed(:missed))
  capacity = [24, 40, 56, 72, 96][Int(item.kind)]
  if item.level == capacity { return @report(bay, :landed(:overflowed(item))) }
  fuller = Vessel { kind: item.kind, level: item.level + 1 }
  @standing[bay] = fuller
  @report(bay, :landed(:caught(fuller)))
}

// Returns whether a press has had its turn.
fn Model.try_press(edit self) -> Bool {
  if @place != @goal * 260 or @waiting.is_empty() { return false }
  match @waiting[0] {
    :step(side) => @goal = (@goal + side).clamp(0, 12)
    :errand(:swap) => @report(@goal, @swap())
    :errand(:mend) => @report(@goal, @mend())
    :errand(:tip) => @report(@goal, @tip())
    :errand(:pour) if @goal == @window or (@held?.level else 0) == 0 => @report(@goal, @pour())
    :errand(:pour) => {
      @goal = @window
      return false
    }
  }

  _ = @waiting.remove(0)
  true
}

fn Model.swap(edit self) -> Happening {
  carried = replace(edit @held, @standing.swap_remove(@goal))
  if carried is some(item) { @standing[@goal] = item }
  match (@held, carried) {
    (some(item), _) => :lifted(item)
    (none, some(item)) => :set_down(item)
    (none, none) => :refused(:nothing_to_lift)
  }
}

fn Model.mend(edit self) -> Happening {
  if @patches.swap_remove(@goal) {
    @spare_patches += 1
    return :pried_off
  }

  if @lowest_near(@goal) == @goal { return :refused(:low_point) }
  if not @holes.has(@goal) { return :refused(:no_hole) }
  if @spare_patches == 0 { return :refused(:no_patches) }
  @spare_patches -= 1
  @patches.add(@goal)
  var outlet = @goal
  for _ in 0..13 {
    if @patches.has(outlet) or not @holes.has(outlet) { outlet = @lowest_near(outlet) }
  }

  :patched(outlet)
}

fn Model.pour(edit self) -> Happening {
  item = @held else return :refused(:nothing_to_pour)
  if item.level == 0 { return :refused(:nothing_to_pour) }
  @held = Vessel { kind: item.kind }
  :poured(item)
}

fn Model.tip(edit self) -> Happening {
  from = copy @held else return :refused(:nothing_to_tip)
  if from.level == 0 { return :refused(:nothing_to_tip) }
  var into = @standing.get(@goal) else return :refused(:nothing_to_tip_into)
  var spilled = 0
  for _ in 0..from.level {
    if into.level < [24, 40, 56, 72, 96][Int(into.kind)] { into.level += 1 } else { spilled += 1 }
  }

  @held = Vessel { kind: from.kind }
  @standing[@goal] = into
  :tipped(Tip { from, into, spilled })
}

// Mostly a leak or a vessel, since little comes of going anywhere else.
fn somewhere(model: Model, edit rng: Rng) -> Int {
  bays = model.leaks.map(leak => Int(leak.bay)) + model.standing.keys() + [rng.below(13)]
  bays[rng.below(bays.size)]
}

// Plays both nights to the end, as a restless player might, and returns all that happened.
fn play_both(forecast: Weather, seed: Int) -> List<Event> {
  var real = Night(forecast, seed), model = Model(forecast, seed)
  var rng = random.new(seed + 1), history = List<Event>()
  while not real.is_over() {
    if rng.below(2) > 0 {
      bay = somewhere(model, edit rng)
      real.walk_to(bay)
      model.walk_to(bay)
    }

    for _ in 0..rng.below(4) {
      if Errand.all.get(rng.below(6)) is some(errand) {
        real.ask(errand)
        model.waiting.push(:errand(errand))
      } else {
        side = [-1, 1][rng.below(2)]
        real.step(side)
        model.step(side)
      }
    }

    if rng.below(12) == 0 {
      real.call_off()
      model.waiting = []
    }

    ms = [0, 17, 260, rng.below(3000)][rng.below(4)]
    events = real.advance(ms)
    expect events == model.advance(ms) and real.waiting == model.waiting
    expect real.attic.drops.map(drop => Int(drop.bay)) == model.beads.map(bead => bead.bay)
    expect real.attic.held == model.held
    for bay, spot in real.attic.spots { expect spot.vessel == model.standing.get(bay) }
    expect real.walker.position() == F64(model.place) / 260.0
    expect real.roof.spare_patches() == model.spare_patches
    history.append(events)
  }

  expect model.ms == 172_800 and real.attic.drops.is_empty()
  history
}

test "a whole night agrees with the plain one" (forecast: Weather, seed: u32) {
  _ = play_both(forecast, seed)
}

test "the restless player meets every kind of event" {
  seen = [1, 2, 3].flat_map(seed => play_both(:downpour, seed)).map(event => event.what)
  expect seen.any(what => what is :landed(:overflowed(_))) and seen.has(:landed(:missed))
  expect seen.any(what => what is :poured(_)) and seen.any(what => what is :set_down(_))
  expect seen.any(what => what is :patched(_)) and seen.has(:pried_off)
  expect seen.any(what => what is :tipped(tip) and tip.spilled == 0)
  expect seen.any(what => what is :tipped(tip) and tip.spilled > 0)
  expect Refusal.all.all(reason => seen.has(:refused(reason)))
}
