// The person with the candle, on their way along the floor.
import ./roof { Bay, bay_count }

// How long it takes to cross a bay.
const stride_ms = 260

// To the left, or to the right.
pub type Side = Int where it == -1 or it == 1

// `along` is how many milliseconds' walk they are from the first bay.
pub type Walker { along: Int, pub readonly goal: Bay, pub readonly faces_left: Bool = false }
  claim 0 <= @along <= (bay_count - 1) * stride_ms

pub fn Walker.new(bay: Bay) -> Walker { Walker { along: bay * stride_ms, goal: bay } }

// In bays, so 2.5 is halfway between two of them.
pub fn Walker.position(self) -> F64 {
  claim 0.0 <= result <= F64(bay_count)

  F64(@along) / F64(stride_ms)
}

pub fn Walker.has_arrived(self) -> Bool {
  claim result == (@along == @goal * stride_ms)

  // No errand is done at a distance from where the walker is drawn.
  claim if result { (@position() - F64(@goal)).abs() < 0.01 }

  @way_left() == 0
}

pub fn Walker.is_about_to_arrive(self) -> Bool { @ms_from(@goal) <= stride_ms / 3 }

// How long a walk it is to this bay.
pub fn Walker.ms_from(self, bay: Bay) -> Int { (bay * stride_ms - @along).abs() }

fn Walker.way_left(self) -> Int { @goal * stride_ms - @along }

pub fn Walker.head_for(edit self, bay: Bay) {
  @goal = bay
  if not @has_arrived() { @faces_left = @way_left() < 0 }
}

// Where one more step leads. A step against the way that they're going turns them round, however
// far they had meant to go.
pub fn Walker.after_step(self, side: Side) -> Bay {
  last_passed = if side < 0 { @along / stride_ms } else { @along.ceil_div(stride_ms) }
  bay = if side * @way_left() < 0 { last_passed } else { @goal + side }
  bay.clamp(0, bay_count - 1)
}

pub fn Walker.walk(edit self, ms: Int) {
  require ms >= 0

  @along += @way_left().clamp(-ms, ms)
}
