// How the night keeps time when frames are late.
import test_tabs { wait }
import ./helpers { Ear, begin, ledger }
import ./speaker { Speaker }

with test_tabs, Speaker = Ear {}

test "a page that stalls slows the night down, and doesn't flood the attic" {
  tab = begin()
  tab.set_frame_rate(1)
  wait(13s)
  expect ledger(tab) == "1 0 0 0 1"
}
