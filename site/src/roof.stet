// The roof in cross-section: how high it is over each bay of the attic, where it leaks, and which
// way water runs along its rafters.

pub const bay_count = 13

// The attic is a row of bays, counted from the left.
pub type Bay = Int where 0 <= it < bay_count

pub type Boards = sound | holed | patched

pub type Roof {
  pub readonly heights: [u8; bay_count],
  pub readonly boards: [Boards; bay_count],
  pub readonly patch_supply: u8,
}
  // Patches can be moved, but there are never more of them than the night began with.
  claim @boards.count(boards => boards == :patched) <= @patch_supply
  // The eaves and the valleys are never patched.
  claim every bay in 0..bay_count {
    if @boards[bay] == :patched { not is_low_point(bay, @heights) }
  }
  // What's downhill once is downhill all night.
  claim every method {
    @heights == old @heights and @patch_supply == old @patch_supply
  }

spec fn is_low_point(bay: Bay, heights: [u8; bay_count]) -> Bool {
  (bay == 0 or heights[bay] <= heights[bay - 1])
    and (bay == bay_count - 1 or heights[bay] <= heights[bay + 1])
}

pub fn Roof.new(heights: [u8; bay_count], patch_supply: u8) -> Roof {
  claim result.heights == heights and result.patch_supply == patch_supply
  claim every boards in result.boards { boards == :sound }

  Roof { heights, boards: [Boards.sound; bay_count], patch_supply }
}

// The neighboring bay that water runs to. From a ridge it takes the steeper side, or the left if
// they're alike. There's none at the eaves or in a valley.
pub fn Roof.downhill(self, bay: Bay) -> Bay? {
  claim if result is some(next) { (next - bay).abs() == 1 and @heights[next] < @heights[bay] }
  claim every other in 0..bay_count {
    if (other - bay).abs() == 1 { @heights[result else bay] <= @heights[other] }
  }

  claim if bay > 0 and result is some(next) and next > bay { @heights[next] < @heights[bay - 1] }

  here = @heights[bay]
  left = if bay > 0 { @heights[bay - 1] } else { here }
  right = if bay < bay_count - 1 { @heights[bay + 1] } else { here }
  if left < here and left <= right { return bay - 1 }
  if right < here { return bay + 1 }
  none
}

// Water comes in at a hole, and at any low point, where the rafters can carry it no further.
pub fn Roof.is_open(self, bay: Bay) -> Bool {
  claim result == (@boards[bay] == :holed or is_low_point(bay, @heights))

  @boards[bay] == :holed or @downhill(bay) is none
}

// The opening that water at this bay will fall from.
pub fn Roof.outlet(self, from: Bay) -> Bay {
  claim @is_open(result)

  // It passes no other opening, and every step of the way is downhill.
  claim every bay in from..result { not @is_open(bay) and @heights[bay + 1] < @heights[bay] }
  claim every bay in result..from { not @is_open(bay + 1) and @heights[bay] < @heights[bay + 1] }
  claim terminates
  decreases @heights[from]

  if @boards[from] == :holed { return from }
  @outlet(@downhill(from) else return from)
}

pub fn Roof.spare_patches(self) -> Int {
  claim result >= 0
  claim result + @boards.count(boards => boards == :patched) == @patch_supply

  @patch_supply - @boards.count(boards => boards == :patched)
}

// A patch at a low point would have nowhere to send its water.
pub fn Roof.can_patch(self, bay: Bay) -> Bool {
  claim result
    == (@boards[bay] == :holed and not is_low_point(bay, @heights) and @spare_patches() >= 1)

  @boards[bay] == :holed and @downhill(bay) is not none and @spare_patches() > 0
}

pub spec fn differ_only_at(bay: Int, before: Roof, after: Roof) -> Bool {
  every other in 0..bay_count { other == bay or after.boards[other] == before.boards[other] }
}

pub fn Roof.crack(edit self, bay: Bay) {
  claim @boards[bay] == if old @boards[bay] == :patched { Boards.patched } else { Boards.holed }
  claim differ_only_at(bay, old self, self)

  if @boards[bay] == :sound { @boards[bay] = :holed }
}

pub fn Roof.patch(edit self, bay: Bay) {
  require @can_patch(bay)
  claim not @is_open(bay)
  claim every other in 0..bay_count { other == bay or @is_open(other) == old @is_open(other) }
  claim @boards[bay] == :patched and differ_only_at(bay, old self, self)

  @boards[bay] = :patched
}

pub fn Roof.pry_off(edit self, bay: Bay) {
  require @boards[bay] == :patched
  claim @is_open(bay) and @spare_patches() == old @spare_patches() + 1
  claim @boards[bay] == :holed and differ_only_at(bay, old self, self)

  @boards[bay] = :holed
}
