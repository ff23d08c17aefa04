// A longer gap between frames counts as this much, so that a stalled page doesn't flood the attic.
const longest_frame_ms = 250

// Measures the time from one frame to the next.
pub type Frames { last_ms: Int? = none }

pub fn Frames.new() -> Frames { Frames {} }

// Waits for a frame, and returns the milliseconds since the one before.
pub fn Frames.next(edit self) -> Int {
  now = (await Window.next_frame()).to_int_clamped()
  gap = now - (@last_ms else now)
  @last_ms = now
  min(gap, longest_frame_ms)
}
