// The time of night. Whoever shows it gives it a class, to place it.
import ./tempo

pub view NightClock(elapsed_ms: Int, ...p) {
  <p role="timer" ...>"{tempo.clock_time(elapsed_ms)} am"</p>
}
