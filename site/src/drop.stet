// One drop's journey along the rafters and down through the air.
import ./roof { Bay, Roof }

// Water moves once on each pulse of the music. A fall takes this many, whatever its height, so that
// every drip lands in time.
pub const pulses_to_fall = 3

// `fallen` counts the pulses since it left the rafters. `ran_from` is the bay that it has just
// left, if the last pulse moved it along them.
pub data Drop { bay: Bay, fallen: Int = 0, ran_from: Bay? = none }
  where 0 <= fallen <= pulses_to_fall

pub fn Drop.has_landed(self) -> Bool { @fallen == pulses_to_fall }

// Where the drop is one pulse later.
pub fn Drop.moved(self, roof: Roof) -> Drop {
  spec is_blocked = @fallen == 0 and not roof.is_open(@bay)

  // Blocked water stays on the rafters, and moves one bay downhill toward the next opening.
  claim if is_blocked {
    result.fallen == 0
      and (result.bay - @bay).abs() == 1
      and roof.outlet(result.bay) == roof.outlet(@bay)
  }

  // All other water falls straight down.
  claim if not is_blocked {
    result.bay == @bay and (result.fallen > @fallen or @has_landed())
  }

  // No water runs uphill, or even along the level.
  claim result.bay == @bay or roof.heights[result.bay] < roof.heights[@bay]
  claim result.ran_from == if is_blocked { some(@bay) } else { none }

  if @fallen == 0 and roof.boards[@bay] != :holed and roof.downhill(@bay) is some(next) {
    return Drop { bay: next, ran_from: @bay }
  }

  Drop { bay: @bay, fallen: min(@fallen + 1, pulses_to_fall) }
}
