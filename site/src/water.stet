// The leaks, and their water from the rafters to the floor.
import ./attic { Spot }
import ./crockery
import ./drop { Drop, pulses_to_fall }
import ./events { Event }
import ./layout { floor_line, rafter_y, x_of }
import ./roof { Bay, Roof, bay_count }

const spray_ms = 320
const pour_ms = 700

pub view Holes(rafters: Roof) {
  for bay in 0..bay_count {
    place = "translate({x_of(bay)} {rafter_y(rafters, bay)})"
    match rafters.boards[bay] {
      :sound => if rafters.is_open(bay) { <path class="gap" transform={place} d="M 0 1 v -24"/> }
      :holed => <path
        class="hole"
        transform={place}
        d="M -5 3 l -7 -9 l 5 -6 l -4 -10 l 12 -5 l 10 6 l -4 8 l 5 8 l -7 8 Z"
      />
      :patched => {
        <g class="patch" transform="{place} rotate({slope_degrees(rafters, bay)})">
          <rect x="-27" y="-19" width="54" height="21" rx="2"/>
          <path d="M -20 -13 h 0 m 0 9 h 0 m 40 0 h 0 m 0 -9 h 0"/>
        </g>
      }
    }
  }
}

fn slope_degrees(rafters: Roof, bay: Bay) -> F64 {
  (left, right) = (max(bay - 1, 0), min(bay + 1, bay_count - 1))
  (rafter_y(rafters, right) - rafter_y(rafters, left)).atan2(x_of(right) - x_of(left)).to_degrees()
}

pub view Puddles(spots: [Spot; bay_count]) {
  for bay, spot in spots key bay {
    if spot.spilled == 0 { continue }
    radius = 6.0 + 3.2 * F64(spot.spilled).sqrt()
    <ellipse
      class="puddle"
      transform="translate({x_of(bay)} {floor_line})"
      rx={radius}
      ry={min(radius / 4.0, 18.0)}
    />
  }
}

pub view Vessels(spots: [Spot; bay_count]) {
  for bay, spot in spots key bay {
    item = spot.vessel else continue
    <g class="standing-{item.kind.name}" transform="translate({x_of(bay)} {floor_line})">
      <ellipse rx="27" ry="5" fill="#1d1007" opacity="0.4"/>
      <crockery.Picture item={item}/>
    </g>
  }
}

// `progress` is how much of the present pulse has gone, from 0 to 1.
pub view Drops(drops: [Drop], rafters: Roof, progress: F64) {
  for index, bead in drops key index {
    (x, y) = position(bead, rafters, progress)
    <path class="drop" transform="translate({x} {y})" d="M 0 -5 q 10 16 0 16 q -10 0 0 -16 Z"/>
  }
}

// A drop is drawn taking the step that the last pulse gave it, since its next one isn't settled.
fn position(bead: Drop, rafters: Roof, progress: F64) -> (F64, F64) {
  (x, y) = (x_of(bead.bay), rafter_y(rafters, bead.bay))
  if bead.fallen > 0 {
    time = (F64(bead.fallen - 1) + progress) / F64(pulses_to_fall - 1)
    return (x, y + (floor_line - 12.0 - y) * time * time)
  }

  (from_x, from_y) = match bead.ran_from {
    some(bay) => (x_of(bay), rafter_y(rafters, bay))
    // A new drop seeps down through the boards.
    none => (x, y - 12.0)
  }

  (from_x + (x - from_x) * progress, from_y + (y - from_y) * progress)
}

// A patch can go on or come off between two pulses, and mustn't move a drop that's on its way.
pub proof fn mending_moves_no_drop(bead: Drop, before: Roof, after: Roof, progress: F64) {
  require before.heights == after.heights
  claim identical(position(bead, before, progress), position(bead, after, progress))
}

// The droplets that leap up where each drop lands.
pub view Sprays(events: [Event], now_ms: Int) {
  for index, landing in events key index {
    :landed(impact) = landing.what else continue
    age = F64(now_ms - landing.at_ms) / F64(spray_ms)
    if age >= 1.0 { continue }
    lift = match impact {
      :caught(item) | :overflowed(item) => crockery.surface_height(item)
      :missed => 0.0
    }
    <g
      class="spray"
      transform="translate({x_of(landing.bay)} {floor_line - lift})"
      opacity={1.0 - age * age}
    >
      <ellipse rx={4.0 + 18.0 * age} ry={1.0 + 4.0 * age}/>
      for side in [-1, 0, 1] {
        <circle
          cx={F64(side) * 18.0 * age}
          cy={F64(side.abs() * 40 - 100) * age * (1.0 - age)}
          r="2"
        />
      }
    </g>
  }
}

// An arc of water, thrown from the hand through the window.
pub view Pours(events: [Event], now_ms: Int) {
  pour = events.last_where(event => event.what is :poured(_)) else return

  for bead in 0..10 {
    along = 1.6 * F64(now_ms - pour.at_ms) / F64(pour_ms) - F64(bead) * 0.06
    if not (0.0 < along < 1.0) { continue }
    x = x_of(pour.bay) + (110.0 + F64(bead % 3) * 24.0) * along * (1.0 - along)
    y = layout.window_y + 150.0 * (1.0 - along).powi(2)
    <circle class="thrown" cx={x} cy={y} r={8.0 - 5.0 * along}/>
  }
}
