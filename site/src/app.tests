import test_tabs
import ./helpers { begin }

with test_tabs

test "random clicks and keys break nothing" {
  set_time_limit(120s)
  begin().run_random_steps(40)
}
