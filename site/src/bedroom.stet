// The room below the attic, in the morning, seen from the pillow.
import math { tau }
import ./attic { Spot }
import ./layout
import ./roof { Bay, bay_count }

pub view Bedroom(spots: [Spot; bay_count]) {
  live stains = spots.count(spot => spot.spilled > 0)

  <svg
    viewBox="0 0 {layout.width} 420"
    role="img"
    aria-label="The bedroom ceiling, with {@stains.with_noun("stain", "stains")}"
  >
    <rect width={layout.width} height="420" fill="#fbf5e6"/>
    <path
      class="sunlight"
      d="M 372 270 L 130 0 H 330 L 426 270 Z M 434 270 L 352 0 H 560 L 488 270 Z"
    />
    for bay, spot in spots key bay {
      if spot.spilled > 0 { <Stain bay={bay} drops={spot.spilled}/> }
    }
    <Walls/>
    <Furniture/>
    for bay, spot in spots key bay {
      if spot.spilled > 0 {
        <text class="stain-count" transform={place(bay)}>"{spot.spilled}"</text>
      }
    }
  </svg>
}

// Each stain is right under its bay. Neighbors are staggered, so that they can be told apart.
fn place(bay: Bay) -> Text {
  "translate({layout.x_of(bay)} {82 + bay % 2 * 62 + bay * 7 % 5 * 6})"
}

// A stain's area is in proportion to its drops, and it has a tide line for each time that it
// spread.
view Stain(bay: Bay, drops: Int) {
  live radius = 8.0 * F64(drops).sqrt()
  live rings = min(1 + drops / 12, 4)

  <g class="stain" transform="{place(bay)} scale({@radius})">
    for ring in 0..@rings {
      <path d={blot(1.0 - F64(ring) * 0.21, F64(bay) * 2.4 + F64(ring) * 0.5)}/>
    }
  </g>
}

// An uneven ring, flattened by the angle that it's seen from.
fn blot(radius: F64, phase: F64) -> Text {
  points = List.filled_by(90, index => {
    angle = tau * F64(index) / 90.0
    wobble = 0.09 * (3.0 * angle + phase).sin()
      + 0.05 * (5.0 * angle + 2.0 * phase).sin()
      + 0.022 * (11.0 * angle - 3.0 * phase).sin()
    reach = radius * (1.0 + wobble)
    "{(reach * angle.cos()).to_fixed(3)} {(0.58 * reach * angle.sin()).to_fixed(3)}"
  })

  "M {points.join(" L ")} Z"
}

view Walls() {
  <defs>
    <pattern id="wallpaper" width="36" height="36" patternUnits="userSpaceOnUse">
      <rect width="36" height="36" fill="#bccfb8"/>
      <path d="M 0 0 v 36" stroke="#d2dfc8" stroke-width="12"/>
      <path d="M 21 12 l 3 5 l -3 5 l -3 -5 Z" fill="#f3ecd6"/>
    </pattern>
  </defs>
  <path d="M 0 205 L 130 276 H 1070 L 1200 205 V 420 H 0 Z" fill="url(#wallpaper)"/>
  <path d="M 0 205 L 130 276 V 420 H 0 Z M 1200 205 L 1070 276 V 420 H 1200 Z" fill="#a6bca5"/>
  <path class="cornice shade" d="M -10 204 L 130 281 H 1070 L 1210 204"/>
  <path class="cornice" d="M -10 199 L 130 276 H 1070 L 1210 199"/>
}

view Furniture() {
  // The window, with the sun just up.
  <rect x="360" y="312" width="140" height="110" fill="#cfe8f2"/>
  <circle cx="462" cy="408" r="46" fill="#fff3c9"/>
  <circle cx="462" cy="408" r="26" fill="#ffd46b"/>
  <path d="M 376 342 q 6 -7 11 0 q 5 -7 11 0" fill="none" stroke="#5d6b78" stroke-width="2"/>
  <path
    d="M 360 424 V 312 H 500 V 424 M 430 312 V 424 M 360 372 H 500"
    fill="none"
    stroke="#fffaf0"
    stroke-width="7"
  />
  <path
    d="M 326 302 h 52 q -2 80 -30 120 h -22 Z M 534 302 h -52 q 2 80 30 120 h 22 Z"
    fill="#d98b78"
  />
  <path class="brass" d="M 316 302 H 544"/>

  // The lamp, which has power again.
  <ellipse cx="640" cy="236" rx="26" ry="8" fill="#e9dec4"/>
  <path d="M 640 236 v 58" stroke="#6b5a42" stroke-width="2"/>
  <circle cx="640" cy="328" r="12" fill="#fff1b0"/>
  <path d="M 626 292 h 28 l 22 36 h -72 Z" fill="#e8b468"/>

  // The foot of the bed, with the nightcap hung on it.
  <path
    class="brass"
    d="M 770 424 V 366 M 990 424 V 366 M 770 396 q 110 -50 220 0 M 814 381 V 424 M 858 373 V 424 M 902 373 V 424 M 946 381 V 424"
  />
  <circle cx="770" cy="360" r="9" fill="#b98b3c"/>
  <path d="M 974 374 q 0 -32 22 -28 q 20 6 24 46 q -6 -16 -14 -20 Z" fill="#5f83b0"/>
  <circle cx="1020" cy="395" r="5" fill="#d9a441"/>
}
