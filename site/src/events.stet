// What a night reports. The sounds, the remarks and the score are all made from its events.
import ./attic { Impact, Tip }
import ./roof { Bay }
import ./vessel { Vessel }

pub type Refusal =
  | nothing_to_lift
  | nothing_to_pour
  | nothing_to_tip
  | nothing_to_tip_into
  | no_hole
  | low_point
  | no_patches

pub type Happening =
  | cracked
  | landed(Impact)
  | lifted(Vessel)
  | set_down(Vessel)
  | poured(Vessel)
  | tipped(Tip)
  | patched(outlet: Bay)
  | pried_off
  | refused(Refusal)

pub data Event { at_ms: Int, bay: Bay, what: Happening }

// How many drops it put on the floor.
pub fn Event.drops_spilled(self) -> Size {
  match @what {
    :landed(:missed | :overflowed(_)) => 1
    :tipped(tip) => tip.spilled
    else => 0
  }
}
