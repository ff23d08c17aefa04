// How long a refusal or a spill is shown for, on the page. Every night is shower 1.
import test_tabs { BrowserTab, becomes_true, css, role, wait }
import ./playing { Ear, begin, expect_morning, rush, stains, wait_for_hour }
import ./speaker { Speaker }

with test_tabs, Speaker = Ear {}

const no_hole = "There’s no hole above you. Stand right under one."
const spill = "You tip 56 drops into the teacup. It spills 32 on the floor."

fn remark(tab: BrowserTab) -> Text { tab.texts(role(:status))[0] }

fn expect_for_two_seconds(tab: BrowserTab, expected: Str) {
  for _ in 0..20 {
    expect remark(tab).starts_with(expected)
    wait(100ms)
  }

  expect remark(tab).starts_with(expected)
}

test "a tip's spill stays beside what's said next, whether or not it had to wait" {
  set_time_limit(120s)
  (next, said, is_after_the_walk) = each(
    ("down", "The teacup is 100% full.", false),
    ("t", "Pick up something with water in it first.", false),
    ("down", "The teacup is 100% full.", true),
  )
  tab = begin(number: "1")
  rush(tab, "down right right right right right down")
  tab.set_frame_rate(4)
  wait_for_hour(tab, 2)
  tab.set_frame_rate(10)
  rush(tab, "down" + " left".repeat(7))
  if is_after_the_walk { wait(2s) }
  rush(tab, "t {next}")
  while tab.count(css(".waiting li")) > 0 { wait(100ms) }
  expect_for_two_seconds(tab, "{spill} {said}")
  expect remark(tab) == "{spill} {said}"
  tab.set_frame_rate(4)
  expect_morning(tab, 9, "701 0 64 0 637")
  expect stains(tab).has((4, "32"))
}

test "a new leak's remark joins a refusal's reason" {
  tab = begin(number: "1")
  rush(tab, "right up")
  expect becomes_true(1s, () => remark(tab) == no_hole)
  expect_for_two_seconds(tab, no_hole)
  expect remark(tab) == "{no_hole} A slate gives way, to your right."
}

test "a reason is shown once however often it's given, and goes in the end" {
  tab = begin(number: "1")
  tab.press("right")
  wait(14_600ms)
  expect tab.texts(role(:timer)) == ["12:30 am"]
  rush(tab, "up up up")
  expect remark(tab) == no_hole
  wait(500ms)
  tab.press("down")
  expect remark(tab) == "{no_hole} The jam jar is empty."
  wait(4s)
  expect remark(tab)
    == "Click or press ← → to walk toward the dripping, and set it down underneath."
}
