// How long each remark is shown for, and beside which others.
import random
import test_tabs { BrowserTab, becomes_true, css, role, wait }
import ./attic { Tip }
import ./events { Event }
import ./helpers {
  Ear, begin, enter, expect_morning, ledger, no_hole, no_water, pot_to_first_leak, remark, rush,
  stains, wait_until,
}
import ./playthrough { Playthrough }
import ./presses { Press }
import ./speaker { Speaker }
import ./vessel { Vessel }
import ./words

with test_tabs, Speaker = Ear {}

const spill = "You tip 56 drops into the teacup. It spills 32 on the floor."

fn expect_for_two_seconds(tab: BrowserTab, expected: Str) {
  for _ in 0..20 {
    expect remark(tab).starts_with(expected)
    wait(100ms)
  }

  expect remark(tab).starts_with(expected)
}

test "a tip's spill stays beside what's said next, whether or not it had to wait" {
  set_time_limit(120s)
  (next, said, is_after_the_walk) = each(
    ("down", "The teacup is 100% full.", false),
    ("t", no_water, false),
    ("down", "The teacup is 100% full.", true),
  )
  tab = begin(number: "1")
  rush(tab, pot_to_first_leak)
  tab.set_frame_rate(4)
  wait_until(tab, "2:00")
  tab.set_frame_rate(10)
  rush(tab, "down" + " left".repeat(7))
  if is_after_the_walk { wait(2s) }
  rush(tab, "t {next}")
  while tab.count(css(".waiting li")) > 0 { wait(100ms) }
  expect_for_two_seconds(tab, "{spill} {said}")
  expect remark(tab) == "{spill} {said}"
  tab.set_frame_rate(4)
  expect_morning(tab, 9, "701 0 64 0 637")
  expect stains(tab).has((4, "32"))
}

fn tip_into_teacup(drops: Int, spilled: Size) -> Remark {
  (from, into) = (Vessel { kind: :pot, level: drops }, Vessel { kind: :cup, level: 24 })
  event = Event { at_ms: 0, bay: 4, what: :tipped(Tip { from, into, spilled }) }
  words.remark_on(event, 4.0) else panic("every tip has a remark")
}

test "a tip that fits doesn't repeat a sentence of the spill beside it" {
  var said = Remarks()
  said.add(tip_into_teacup(56, 32), 0)
  said.add(tip_into_teacup(56, 0), 1000)
  expect said.shown(1000) == [spill] and said.shown(2500) == ["You tip 56 drops into the teacup."]
  said.add(tip_into_teacup(5, 0), 1000)
  expect said.shown(1000) == [spill, "You tip 5 drops into the teacup."]
}

test "a new leak's remark joins a refusal's reason" {
  tab = begin(number: "1")
  rush(tab, "right up")
  expect becomes_true(1s, () => remark(tab) == no_hole)
  expect_for_two_seconds(tab, no_hole)
  expect remark(tab) == "{no_hole} A slate gives way, to your right."
}

test "a reason is shown once however often it's given, and goes in the end" {
  tab = begin(number: "1")
  tab.press("right")
  wait(14_600ms)
  expect tab.texts(role(:timer)) == ["12:30 am"]
  rush(tab, "up up up")
  expect remark(tab) == no_hole
  wait(500ms)
  tab.press("down")
  expect remark(tab) == "{no_hole} The jam jar is empty."
  wait(4s)
  expect remark(tab)
    == "Click or press ← → to walk toward the dripping, and set it down underneath."
}

table press_of(name: Str) -> Press {
  "left"  => :step(-1)
  "right" => :step(1)
  "down"  => :errand(:swap)
  "up"    => :errand(:mend)
  "p"     => :errand(:pour)
  else    => :errand(:tip)
}

// Plays a night on the page and off it, a quarter of a second at a time, to know what was said.
type Reader {
  tab: BrowserTab,
  played: Playthrough,
  // How long the page has been in view since each piece of bad news was last given.
  ages: Map<Text, Int> = Map(),
  // The last thing that was said, if it was any other remark.
  aside: (Text, Int)? = none,
}

fn Reader.press(edit self, names: Str) {
  for name in names.words() {
    @tab.press(name)
    @check(@played.make(:press(press_of(name))))
  }
}

fn Reader.frame(edit self) {
  wait(250ms)
  for _, edit age in @ages { age += 250 }
  if edit @aside is some((_, age)) { age += 250 }
  @check(@played.advance(250))
}

fn Reader.check(edit self, events: [Event]) {
  for event in events {
    sentence = words.remark_on(event, @played.night.walker.position())?.text() else continue
    is_bad = event.what is :refused(_) or sentence.contains("It spills")
    if is_bad { @ages[sentence] = 0 }
    @aside = if is_bad { none } else { (sentence, 0) }
  }

  var rest = remark(@tab)
  for sentence, age in @ages {
    times = rest.split_text(sentence).list().size - 1
    expect times == 1 or (age > 2000 and times == 0)
    expect age < 4000 or times == 0
    rest = rest.replace(sentence, "")
  }

  // All that's beside them is the last remark, until that has had its time.
  if @aside is some((sentence, age)) and age <= 2000 {
    expect rest.trim() == sentence
  } else {
    expect ["", words.advice(@played.night), @aside?.0 else ""].has(rest.trim())
  }
}

test "whatever is pressed, and whenever, bad news can be read for two seconds, just once" {
  set_time_limit(120s)
  var rng = random.new(each(1, 2, 3))
  tab = begin(number: "1", frame_rate: 4)
  var reader = Reader { tab, played: Playthrough(:shower, 1) }
  reader.press(pot_to_first_leak)
  for _ in 0..160 { reader.frame() }

  // The pot now holds more than the teacup can.
  reader.press("down" + " left".repeat(7) + " t")
  names = ["left", "right", "down", "down", "up", "p", "t", "t"]
  for _ in 0..80 {
    for _ in 0..rng.below(4) { reader.press(names[rng.below(names.size)]) }
    for _ in 0..rng.below(3).pow(3) { reader.frame() }
    if rng.below(10) == 0 {
      tab.press("escape")
      wait(5s)
      tab.press("enter")
      reader.aside = none
    }
  }

  expect reader.ages.size >= 4 and reader.ages.any((sentence, _) => sentence.contains("It spills"))
  expect ledger(tab).starts_with("{reader.played.night.attic.rained} ")
}

test "morning doesn't cut bad news short" {
  set_time_limit(120s)
  tab = begin(number: "1", frame_rate: 4)
  wait(172s)
  tab.set_frame_rate(10)
  rush(tab, "up down")
  expect becomes_true(1500ms, () => tab.count(css(".morning")) == 1)
  for _ in 0..20 {
    expect tab.is_visible(no_hole)
    wait(100ms)
  }

  wait(2s)
  expect not tab.is_visible(no_hole)
}

test "a mistake is explained, and then the advice comes back" {
  tab = begin()
  wait(1s)
  tab.press("p")
  expect remark(tab) == no_water
  tab.press("up")
  expect remark(tab) == "{no_water} {no_hole}"
  wait(4s)
  expect remark(tab) == "Pick up a pot. Click it, or press ↓."
}

test "each reason is given once, and outlasts the next remarks until it's had its time" {
  tab = begin()
  wait(1s)
  rush(tab, "right up p up right down")
  rush(tab, "left right ".repeat(5) + "down")
  wait(1s)
  expect remark(tab) == "{no_water} {no_hole} The tin pail is empty."
  wait(2500ms)
  expect remark(tab) == "You set down the tin pail."
}

test "a pour and a tip that are refused alike give their reason once" {
  tab = begin()
  rush(tab, "right p t p t down")
  wait(500ms)
  expect remark(tab) == "{no_water} The jam jar is empty."
}

test "two spills are both shown whole, and each goes in its own time" {
  set_time_limit(120s)
  second = "You tip 24 drops into the jam jar. It spills 24 on the floor."
  tab = begin(number: "1", frame_rate: 4)
  rush(tab, pot_to_first_leak)
  wait_until(tab, "3:00")
  rush(tab, "down" + " left".repeat(7) + " t down right right right t")
  wait(3s)
  expect remark(tab) == "{spill} {second}"
  wait(1750ms)
  expect remark(tab) == second
  expect_morning(tab, 5, "701 0 40 0 661")
  expect stains(tab) == [(2, "133"), (3, "160"), (4, "32"), (7, "164"), (11, "172")]
  expect tab.count(role(:img, "The bedroom ceiling, with 5 stains")) == 1
}

test "a pause uses up a passing remark's time, and none of bad news's" {
  tab = begin(number: "1")
  wait(4s)
  rush(tab, "up down escape")
  wait(2400ms)
  expect tab.texts(css(".controls > p")) == ["{no_hole} The copper pot is empty."]
  wait(200ms)
  tab.press("enter")
  expect remark(tab) == no_hole
  wait(2400ms)
  expect remark(tab) == no_hole
  wait(300ms)
  expect not remark(tab).contains(no_hole)
}

test "the morning repeats only bad news, and the next night doesn't" {
  set_time_limit(120s)
  is_refused = each(false, true)
  tab = begin(number: "1", frame_rate: 4)
  wait(172s)
  rush(tab, if is_refused { "up down" } else { "down" })
  expect becomes_true(1500ms, () => tab.count(css(".morning")) == 1)
  expect tab.texts(css(".last-word")) == if is_refused { [no_hole] } else { [] }
  for label in ["Another night", "Begin the night"] { enter(tab, label) }
  expect remark(tab) == "Pick up a pot. Click it, or press ↓."
}
