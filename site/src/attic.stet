// All the water in the attic. Only this file can move a drop from one place to another.
import ./drop { Drop }
import ./roof { Bay, Roof, bay_count }
import ./vessel { Kind, Vessel }

// One bay's floor: what stands on it, and how many drops have soaked into it.
pub data Spot { vessel: Vessel? = none, spilled: Int = 0 }

// What a drop met. A vessel is given as it is afterward.
pub type Impact = caught(Vessel) | overflowed(Vessel) | missed
pub data Landing { bay: Bay, impact: Impact }

// `from` is the carried vessel as it was, and `into` the standing one as it is afterward. `spilled`
// is how many of the drops ran over.
pub data Tip { from: Vessel, into: Vessel, spilled: Size }

pub type Attic {
  // How many drops the storm has sent.
  pub readonly rained: Int = 0,
  // A drop counts as on the roof until it lands.
  pub readonly drops: List<Drop> = [],
  pub readonly spots: [Spot; bay_count] = [Spot {}; bay_count],
  pub readonly held: Vessel? = none,
  pub readonly poured: Int = 0,
}
  // Every drop is counted on the roof, in a vessel, on the floor or poured away.
  claim @rained == @drops.size + @spots.sum(Spot.water) + level_of(@held) + @poured
  // No place balances the sum by owing water.
  claim @poured >= 0 and every spot in @spots { spot.spilled >= 0 }
  // Water that has reached the floor stays where it fell.
  claim every method {
    every bay in 0..bay_count { @spots[bay].spilled >= old @spots[bay].spilled }
  }
  // Water comes in, moves and goes out in one way each.
  claim every method except [rain] { @rained == old @rained }
  claim every method except [rain, flow] { @drops == old @drops }
  claim every method except [pour] { @poured == old @poured }
  // No vessel is lost or doubled.
  claim every method except [furnish] {
    every kind: Kind { @number_of(kind) == (old self).number_of(kind) }
  }

fn level_of(vessel: Vessel?) -> Int {
  claim result == if vessel is some(item) { item.level } else { 0 }

  vessel?.level else 0
}

spec fn Spot.water(self) -> Int { level_of(@vessel) + @spilled }

spec fn one_if(kind: Kind, vessel: Vessel?) -> Int {
  if vessel?.kind == kind { 1 } else { 0 }
}

// How many vessels of a kind there are, standing or held.
pub spec fn Attic.number_of(self, kind: Kind) -> Int {
  @spots.sum(spot => one_if(kind, spot.vessel)) + one_if(kind, @held)
}

spec fn level_if(kind: Kind, vessel: Vessel?) -> Int {
  if vessel?.kind == kind { level_of(vessel) } else { 0 }
}

// How many drops those hold.
pub spec fn Attic.water_in(self, kind: Kind) -> Int {
  @spots.sum(spot => level_if(kind, spot.vessel)) + level_if(kind, @held)
}

// A vessel that's the only one of its kind has all of that kind's water.
pub proof fn only_one_holds_it_all(spots: [Spot], held: Vessel?, kind: Kind) {
  spec number = spots.sum(spot => one_if(kind, spot.vessel)) + one_if(kind, held)
  spec water = spots.sum(spot => level_if(kind, spot.vessel)) + level_if(kind, held)
  claim if number == 0 { water == 0 }
  claim if number == 1 and held?.kind == kind { water == level_of(held) }
  claim every spot in spots {
    if number == 1 and spot.vessel?.kind == kind { water == level_of(spot.vessel) }
  }

  if spots.size > 0 { only_one_holds_it_all(spots[..spots.size - 1], none, kind) }
}

// The same four figures that the page shows.
pub data Tally { on_roof: Int, in_vessels: Int, on_floor: Int, poured: Int }

pub fn Attic.tally(self) -> Tally {
  claim result.on_roof + result.in_vessels + result.on_floor + result.poured == @rained
  claim result.on_roof == @drops.size and result.poured == @poured
  claim result.on_floor == @spots.sum(spot => spot.spilled)
  claim result.in_vessels == @spots.sum(spot => level_of(spot.vessel)) + level_of(@held)
  claim result.in_vessels >= 0 and 0 <= result.on_floor <= @rained

  Tally {
    on_roof: @drops.size,
    in_vessels: @spots.sum(spot => level_of(spot.vessel)) + level_of(@held),
    on_floor: @spots.sum(spot => spot.spilled),
    poured: @poured,
  }
}

pub fn Attic.new() -> Attic {
  claim result.rained == 0 and every kind: Kind { result.number_of(kind) == 0 }

  Attic {}
}

// Stands an empty vessel on a bare spot.
pub fn Attic.furnish(edit self, bay: Bay, kind: Kind) {
  require @spots[bay].vessel is none
  claim @spots[bay] == Spot { vessel: Vessel { kind }, spilled: old @spots[bay].spilled }
  claim every other in 0..bay_count { other == bay or @spots[other] == old @spots[other] }
  claim @held == old @held
  claim every other: Kind {
    @number_of(other) == (old self).number_of(other) + if other == kind { 1 } else { 0 }
  }

  @spots[bay].vessel = Vessel { kind }
}

pub fn Attic.rain(edit self, bay: Bay) {
  claim identical(self, Attic { ..old self, rained: old @rained + 1, drops: @drops })
  claim @drops == old @drops + [Drop { bay }]

  @drops.push(Drop { bay })
  @rained += 1
}

// Moves every drop on by one pulse, and returns what became of those that landed.
pub fn Attic.flow(edit self, roof: Roof) -> List<Landing> {
  spec moved = (old @drops).map(drop => drop.moved(roof))
  claim @drops == moved.filter(drop => not drop.has_landed())

  // Each bay gains exactly the drops that landed in it.
  claim every bay in 0..bay_count {
    has_gained(old @spots[bay], @spots[bay], landed_in(bay, moved))
  }

  // Each of those is reported once, in order, with what it met.
  claim result.map(landing => landing.bay)
    == moved.filter(drop => drop.has_landed()).map(drop => drop.bay)
  claim every at, landing in result {
    is_true_of(landing.impact, old @spots[landing.bay], reported_in(landing.bay, result[..at]))
  }

  // The same, by floor and by kind of vessel, which is how a night keeps its account.
  claim every bay in 0..bay_count {
    @spots[bay].spilled == old @spots[bay].spilled + uncaught_in(bay, result)
  }

  claim every kind: Kind {
    @water_in(kind) == (old self).water_in(kind) + caught_by(kind, result)
  }

  claim every at, landing in result {
    if landing.impact is :caught(item) | :overflowed(item)
        and (old self).number_of(item.kind) == 1 {
      item.level == (old self).water_in(item.kind) + caught_by(item.kind, result[..at + 1])
    }
  }

  claim @rained == old @rained and @poured == old @poured and @held == old @held

  var landings = List<Landing>()
  drops = replace(edit @drops, []).map(drop => drop.moved(roof))
  for at, drop in drops {
    invariant @drops == drops[..at].filter(other => not other.has_landed())
    invariant @drops.size + @spots.sum(Spot.water) == (old @spots).sum(Spot.water) + at
    invariant every bay in 0..bay_count {
      has_gained(old @spots[bay], @spots[bay], landed_in(bay, drops[..at]))
    }

    invariant landings.map(landing => landing.bay)
      == drops[..at].filter(other => other.has_landed()).map(other => other.bay)
    invariant every bay in 0..bay_count {
      reported_in(bay, landings) == landed_in(bay, drops[..at])
    }

    invariant every i, landing in landings {
      is_true_of(landing.impact, old @spots[landing.bay], reported_in(landing.bay, landings[..i]))
    }

    invariant every bay in 0..bay_count {
      @spots[bay].spilled == old @spots[bay].spilled + uncaught_in(bay, landings)
    }

    invariant every kind: Kind { @number_of(kind) == (old self).number_of(kind) }
    invariant every kind: Kind {
      @water_in(kind) == (old self).water_in(kind) + caught_by(kind, landings)
    }

    invariant every i, landing in landings {
      if landing.impact is :caught(item) | :overflowed(item)
          and (old self).number_of(item.kind) == 1 {
        item.level == (old self).water_in(item.kind) + caught_by(item.kind, landings[..i + 1])
      }
    }

    if drop.has_landed() {
      prove every kind: Kind {
        if @spots[drop.bay].vessel?.kind == kind and @number_of(kind) == 1 {
          level_of(@spots[drop.bay].vessel) == @water_in(kind)
        }
      } by {
        only_one_holds_it_all(@spots, @held, kind)
      }

      landings.push(Landing { bay: drop.bay, impact: @spots[drop.bay].receive() })
    } else {
      @drops.push(drop)
    }
  }

  landings
}

spec fn landed_in(bay: Int, drops: [Drop]) -> Int {
  drops.count(drop => drop.has_landed() and drop.bay == bay)
}

spec fn reported_in(bay: Int, landings: [Landing]) -> Int {
  landings.count(landing => landing.bay == bay)
}

// How many of these drips reached a bay's floor.
pub spec fn uncaught_in(bay: Int, landings: [Landing]) -> Int {
  landings.count(landing => landing.bay == bay and landing.impact is not :caught(_))
}

pub spec fn caught_by(kind: Kind, landings: [Landing]) -> Int {
  landings.count(landing => landing.impact is :caught(item) and item.kind == kind)
}

// Whether a drop has this impact on a spot, after `earlier` others have landed there.
spec fn is_true_of(impact: Impact, spot: Spot, earlier: Int) -> Bool {
  before = spot.vessel else return impact == :missed
  level = before.level + earlier + 1
  match impact {
    :caught(after) => after.kind == before.kind and after.level == level
    :overflowed(after) =>
      after.kind == before.kind and after.level == after.kind.capacity() and level > after.level
    :missed => false
  }
}

// The vessel takes all the drops that it has room for, and only the rest reach the floor.
spec fn has_gained(before: Spot, after: Spot, drops: Int) -> Bool {
  room = if before.vessel is some(vessel) { vessel.kind.capacity() - vessel.level } else { 0 }
  after.vessel?.kind == before.vessel?.kind
    and level_of(after.vessel) == level_of(before.vessel) + min(drops, room)
    and after.spilled == before.spilled + max(drops - room, 0)
}

fn Spot.receive(edit self) -> Impact {
  claim (result is :caught(_)) == (@spilled == old @spilled)

  // The note that's played is the vessel's new one, which is higher than its last.
  claim if result is :caught(after) {
    @vessel == after and old @vessel is some(before) and after.pitch() > before.pitch()
  }

  if edit @vessel is some(vessel) and not vessel.is_full() {
    vessel.level += 1
    return :caught(vessel)
  }

  @spilled += 1
  if @vessel is some(vessel) { :overflowed(vessel) } else { :missed }
}

// Exchanges what's held with what stands in the bay. Either may be nothing, so this also picks a
// vessel up, and sets one down.
pub fn Attic.swap(edit self, bay: Bay) {
  claim @held == old @spots[bay].vessel
  claim @spots[bay] == Spot { vessel: old @held, spilled: old @spots[bay].spilled }
  claim every other in 0..bay_count { other == bay or @spots[other] == old @spots[other] }

  @held = replace(edit @spots[bay].vessel, @held)
}

pub fn Attic.pour(edit self) {
  claim @poured == old @poured + level_of(old @held) and @spots == old @spots
  claim level_of(@held) == 0 and @held?.kind == (old @held)?.kind

  if edit @held is some(vessel) {
    @poured += vessel.level
    vessel.level = 0
  }
}

// Empties what's held into the vessel that stands in the bay. As with drips, that takes all that it
// has room for, and only the rest reach the floor.
pub fn Attic.tip(edit self, bay: Bay) -> Tip {
  proved require @held is not none and @spots[bay].vessel is not none
  claim old @held == result.from and @held == Vessel { kind: result.from.kind }
  claim has_gained(old @spots[bay], @spots[bay], result.from.level)
  claim @spots[bay].vessel == result.into
  claim @spots[bay].spilled == old @spots[bay].spilled + result.spilled
  claim every other in 0..bay_count { other == bay or @spots[other] == old @spots[other] }

  // Nobody's floor gets wet while there's room in the vessel.
  claim result.spilled == 0 or result.into.level == result.into.kind.capacity()

  from = @held else panic("a vessel is held")
  standing = @spots[bay].vessel else panic("a vessel stands here")
  level = min(standing.level + from.level, standing.kind.capacity())
  tipped = Tip {
    from,
    into: Vessel { ..standing, level },
    spilled: standing.level + from.level - level,
  }

  @held = Vessel { kind: from.kind }
  @spots[bay] = Spot { vessel: tipped.into, spilled: @spots[bay].spilled + tipped.spilled }
  tipped
}
