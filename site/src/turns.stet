// What it means for the player's presses to have had their turns. Only claims use this file.
import ./attic { Attic }
import ./events { Event, Happening }
import ./night { Night }
import ./presses { Errand, Press }
import ./roof { Bay, Roof, bay_count }

pub spec fn is_rest_of(rest: [Press], presses: [Press]) -> Bool {
  rest.size <= presses.size and rest == presses[presses.size - rest.size..]
}

pub spec fn errands_in(presses: [Press]) -> [Errand] {
  presses.filter_map(press => if press is :errand(errand) { some(errand) } else { none })
}

// The errand that this does or refuses.
pub spec fn errand_of(what: Happening) -> Errand? {
  match what {
    :lifted(_) | :set_down(_) | :refused(:nothing_to_lift) => :swap
    :patched(_) | :pried_off | :refused(:no_hole | :low_point | :no_patches) => :mend
    :poured(_) | :refused(:nothing_to_pour) => :pour
    :tipped(_) | :refused(:nothing_to_tip | :nothing_to_tip_into) => :tip
    :cracked | :landed(_) => none
  }
}

pub spec fn answered(events: [Event]) -> [Errand] {
  events.filter_map(event => errand_of(event.what))
}

// No patch or vessel has moved without an errand in its bay, and no water has been poured away
// without one at the window.
pub spec fn only_errands_move_things(events: [Event], before: Night, after: Night) -> Bool {
  patches_agree = every bay in 0..bay_count {
    keeps_patch(bay, before.roof, after.roof) or was_done(events, :mend, bay)
  }

  vessels_agree = every bay in 0..bay_count {
    keeps_vessel(bay, before.attic, after.attic) or was_done(events, :swap, bay)
  }

  pours_agree =
    after.attic.poured == before.attic.poured or was_done(events, :pour, before.weather.window)
  patches_agree and vessels_agree and pours_agree
}

spec fn was_done(events: [Event], errand: Errand, bay: Int) -> Bool {
  events.count(
    event => event.bay == bay and errand_of(event.what) == errand and event.what is not :refused(_)
  ) > 0
}

spec fn keeps_patch(bay: Bay, before: Roof, after: Roof) -> Bool {
  (after.boards[bay] == :patched) == (before.boards[bay] == :patched)
}

pub spec fn keeps_vessel(bay: Bay, before: Attic, after: Attic) -> Bool {
  after.spots[bay].vessel?.kind == before.spots[bay].vessel?.kind
}

// The walker is no further from any errand than they could have walked since it was done.
pub spec fn were_in_reach(events: [Event], after: Night) -> Bool {
  every event in events {
    errand_of(event.what) is none
      or after.walker.ms_from(event.bay) <= after.elapsed_ms - event.at_ms
  }
}

// The walk goes on at its own pace, and the presses wait until it ends, and no longer.
pub spec fn wait_for_the_walk(before: Night, after: Night) -> Bool {
  goal = before.walker.goal
  ms_left = before.walker.ms_from(goal) - (after.elapsed_ms - before.elapsed_ms)
  if ms_left > 0 {
    after.waiting == before.waiting
      and after.walker.goal == goal
      and after.walker.ms_from(goal) == ms_left
  } else {
    after.waiting.is_empty() or not after.walker.has_arrived()
  }
}

// The claims above say nothing of where the walker goes once a walk has ended, so they would allow
// wandering off, and doing an errand in the wrong bay. This rules that out, for an empty queue too.
// It leaves out queues with a step or a pour, since those are meant to begin another walk.
pub spec fn only_steps_and_pours_lead_on(events: [Event], before: Night, after: Night) -> Bool {
  if lead_nowhere(before.waiting) {
    lead_nowhere(after.waiting)
      and after.walker.goal == before.walker.goal
      and every event in events {
        errand_of(event.what) is none
          or (after.walker.has_arrived() and after.walker.goal == event.bay)
      }
  }
}

spec fn lead_nowhere(presses: [Press]) -> Bool {
  every press in presses { press is :errand(:swap | :mend | :tip) }
}

// The claims above would allow every errand to be refused, and `run_errand`'s cover only the
// instant of its turn. This adds that a hole which can be patched when you ask still can be when
// you arrive, whatever the storm does, and that the patch then stays on. It's about a queue of one,
// since another press could use up the patch or pry it off.
pub spec fn lone_patch_is_not_refused(before: Night, after: Night) -> Bool {
  bay = before.walker.goal
  if before.waiting == [Press.errand(:mend)] and before.roof.can_patch(bay) {
    after.walker.goal == bay
      and if after.waiting.is_empty() {
        after.roof.boards[bay] == :patched
      } else {
        after.waiting == before.waiting and after.roof.can_patch(bay)
      }
  }
}
