// What the page says about the night.
import ./events { Event, Refusal }
import ./night { Night }
import ./presses { Press }
import ./remarks { Remark }
import ./roof { Bay }
import ./vessel { Vessel }

// The buttons name only what's within reach, so that they give nothing away about the dark.
pub fn swap_label(tonight: Night) -> Text {
  standing = if tonight.walker.has_arrived() {
    tonight.attic.spots[tonight.walker.goal].vessel
  } else {
    none
  }

  match (tonight.attic.held, standing) {
    (none, none) => "Pick up"
    (none, some(item)) => "Pick up the {item.kind.label}"
    (some(item), none) => "Set down the {item.kind.label}"
    (some(_), some(item)) => "Swap for the {item.kind.label}"
  }
}

pub fn mend_label(tonight: Night) -> Text {
  if tonight.walker.has_arrived() and tonight.roof.boards[tonight.walker.goal] == :patched {
    return "Pry off the patch"
  }

  "Patch ({tonight.roof.spare_patches()} left)"
}

// A waiting errand is named as well as its key, since a phone's buttons show no keys.
pub table press_label(press: Press) -> Str {
  :step(-1)      => "←"
  :step(_)       => "→"
  :errand(:swap) => "↓ lift/set"
  :errand(:pour) => "P pour"
  :errand(:tip)  => "T tip"
  :errand(:mend) => "↑ patch/pry"
}

// What's said of an event to someone at `position`. There are too many drips to mention them.
pub fn remark_on(event: Event, position: F64) -> Remark? {
  match event.what {
    :landed(_) => none
    :cracked => :passing("A slate gives way, {direction(event.bay, position)}.")
    :lifted(item) => :passing("The {item.kind.label} is {how_full(item)}.")
    :set_down(item) => :passing("You set down the {item.kind.label}.")
    :poured(item) => :passing("You pour {drops(item.level)} out of the window.")
    :tipped(tip) => {
      done = "You tip {drops(tip.from.level)} into the {tip.into.kind.label}."
      if tip.spilled == 0 { return :passing(done) }
      :spill(tip: done, mess: "It spills {tip.spilled} on the floor.")
    }
    :patched(outlet) =>
      :passing("Patched. The water runs down the rafter {direction(outlet, F64(event.bay))}.")
    :pried_off => :passing("You have the patch back, and the hole is open again.")
    :refused(reason) => :refusal(excuse(reason))
  }
}

fn drops(count: Int) -> Text { count.with_noun("drop", "drops") }

fn direction(bay: Bay, position: F64) -> Text {
  offset = F64(bay) - position
  if offset < -0.5 {
    "to your left"
  } else if offset > 0.5 {
    "to your right"
  } else {
    "just above you"
  }
}

fn how_full(item: Vessel) -> Text {
  if item.level == 0 { "empty" } else { "{item.level * 100 / item.kind.capacity()}% full" }
}

table excuse(reason: Refusal) -> Str {
  :nothing_to_lift                    => "There’s nothing here to pick up."
  :nothing_to_pour or :nothing_to_tip => "Pick up something with water in it first."
  :nothing_to_tip_into                => "There’s nothing here to tip it into."
  :no_hole                            => "There’s no hole above you. Stand right under one."
  :low_point                          => "Water can run no lower than this, so it can’t be patched. Catch it here."
  :no_patches                         => "You’re out of patches, but you can pry one off and use it again."
}

// What to say when nothing has just happened. It teaches whatever the player hasn't yet done.
pub fn advice(tonight: Night) -> Text {
  tally = tonight.attic.tally()
  if tally.in_vessels + tally.poured == 0 {
    if tonight.attic.held is none { return "Pick up a pot. Click it, or press ↓." }
    return "Click or press ← → to walk toward the dripping, and set it down underneath."
  }

  if tally.poured == 0 {
    return "The note climbs as it fills. When it starts to gulp, pick it up and pour it out."
  }

  if tonight.roof.spare_patches() == tonight.roof.patch_supply {
    return "A patch sends a leak down to the next opening, so one pot can catch two."
  }

  "Listen. A gulp is nearly full, a splash is running over, and a dull tap is the floor."
}
