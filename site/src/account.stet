// What it means for a list of events to be the truth about the water. The sounds and the score are
// made from the events, and the ledger and the stains from the attic, so the two have to agree.
// Only claims use this file.
import ./attic { Attic }
import ./events { Event }
import ./roof { bay_count }
import ./vessel { Kind }

// The events leave out no drop that reached the floor, a vessel or the window, and make none up.
pub spec fn add_up(events: [Event], before: Attic, after: Attic) -> Bool {
  floors_agree = every bay in 0..bay_count {
    after.spots[bay].spilled == before.spots[bay].spilled + spilled_in(bay, events)
  }

  vessels_agree = every kind: Kind {
    after.water_in(kind) == before.water_in(kind) + added_to(kind, events)
  }

  floors_agree and vessels_agree and after.poured == before.poured + poured_away(events)
}

// An event that names a vessel gives the level that the events before it have led to.
pub spec fn give_true_levels(events: [Event], before: Attic) -> Bool {
  every at, event in events {
    every kind: Kind {
      fits(event, kind, before.water_in(kind) + added_to(kind, events[..at]))
    }
  }
}

// Whether this event can happen while that kind of vessel is at this level.
pub spec fn fits(event: Event, kind: Kind, level: Int) -> Bool {
  match event.what {
    :landed(:caught(item)) => item.kind != kind or item.level == level + 1
    :landed(:overflowed(item)) =>
      item.kind != kind or (item.level == level and level == kind.capacity())
    :lifted(item) | :set_down(item) | :poured(item) => item.kind != kind or item.level == level
    :tipped(tip) => (tip.from.kind != kind or tip.from.level == level)
      and (tip.into.kind != kind or tip.into.level == level + tip.from.level - tip.spilled)
    else => true
  }
}

pub spec fn names_what_it_hit(event: Event, water: Attic) -> Bool {
  standing = water.spots[event.bay].vessel
  match event.what {
    :landed(:caught(item) | :overflowed(item)) => standing?.kind == item.kind
    :landed(:missed) => standing is none
    else => true
  }
}

// How many drops these events put on a bay's floor, by drips and by tips.
pub spec fn spilled_in(bay: Int, events: [Event]) -> Int {
  events.sum(event => match event.what {
    :landed(:missed | :overflowed(_)) if event.bay == bay => 1
    :tipped(tip) if event.bay == bay => tip.spilled
    else => 0
  })
}

pub spec fn added_to(kind: Kind, events: [Event]) -> Int {
  events.sum(event => match event.what {
    :landed(:caught(item)) if item.kind == kind => 1
    :poured(item) if item.kind == kind => -item.level
    :tipped(tip) if tip.from.kind == kind => -tip.from.level
    :tipped(tip) if tip.into.kind == kind => tip.from.level - tip.spilled
    else => 0
  })
}

pub spec fn poured_away(events: [Event]) -> Int {
  events.sum(event => if event.what is :poured(item) { item.level } else { 0 })
}

// One true account, and another that begins where it ends, make a true account.
pub proof fn join(first: [Event], second: [Event], start: Attic, middle: Attic) {
  require add_up(first, start, middle)
  require give_true_levels(first, start) and give_true_levels(second, middle)
  claim give_true_levels(first + second, start)
}
