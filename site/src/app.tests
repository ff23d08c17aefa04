// The page as a whole.
import test_tabs { css, wait }
import ./helpers { begin, expect_morning, pot_to_first_leak, rush, stains }

with test_tabs

test "README.md's first night has the morning that it gives, whether the keys come at once or later" {
  set_time_limit(120s)
  tab = begin(number: "1", frame_rate: 4)
  wait(each(0s, 20s))
  rush(tab, pot_to_first_leak)
  expect_morning(tab, 13, "701 0 96 0 605")
  expect tab.texts(css("h1")) == ["Send for the plasterer"]
  expect stains(tab) == [(2, "133"), (3, "160"), (7, "140"), (11, "172")]
}

test "random clicks and keys break nothing" {
  set_time_limit(120s)
  begin().run_random_steps(40)
}
