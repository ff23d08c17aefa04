// Where things are in the picture of the attic.
import ./roof { Bay, Roof, bay_count }

pub const width = 1200.0
pub const height = 680.0

// The floor is seen from a little above, so it's a band from the back wall to the front edge.
pub const wall_foot = 590.0
pub const floor_line = 626.0
pub const floor_edge = 652.0
pub const window_y = 400.0
pub const left_wall = 50.0
pub const right_wall = 1150.0

// The rafters that are high enough to meet the top bar are all within this far of the middle.
pub const high_rafters_reach = 350.0

// The strip of sounds shows this band of the picture.
pub const strip_top = 460.0
pub const strip_height = 190.0

const first_bay_x = 120.0
const bay_width = 80.0

pub fn x_at(position: F64) -> F64 { first_bay_x + position * bay_width }

pub fn x_of(bay: Bay) -> F64 { x_at(F64(bay)) }

pub fn nearest_bay(x: F64) -> Bay {
  ((x - first_bay_x) / bay_width).round().to_int_clamped(0, bay_count - 1)
}

// The underside of the rafters.
pub fn rafter_y(rafters: Roof, bay: Bay) -> F64 { 420.0 - 10.0 * F64(rafters.heights[bay]) }

// An SVG path from wall to wall, `above` the underside of the rafters.
pub fn roof_line(rafters: Roof, above: F64 = 0.0) -> Text {
  var path = "M {left_wall} {rafter_y(rafters, 0) - above}"
  for bay in 0..bay_count { path.add(" L {x_of(bay)} {rafter_y(rafters, bay) - above}") }
  "{path} H {right_wall}"
}

// An SVG path round all that's under the slates.
pub fn interior(rafters: Roof) -> Text {
  "{roof_line(rafters, above: 34.0)} V {floor_edge} H {left_wall} Z"
}

expect [-50.0, 159.0, 161.0, 5000.0].map(nearest_bay) == [0, 0, 1, 12]
