// Tipping one vessel into another, on the page. Every night is shower 1, whose first leak is in
// bay 11.
import test_tabs { BrowserTab, css, open_tab, wait }
import ./helpers {
  Ear, Screen, bay_of, bay_x, begin, choose_night, copy_link, expect_morning, heard, morning_of,
  no_water, picture, picture_width, play_back, played_so_far, pot_to_first_leak, press_bay, remark,
  rush, stains, wait_until,
}
import ./mix { Cue }
import ./sounds { Sound }
import ./speaker { Speaker }

with test_tabs, Speaker = Ear {}

// It's 2:00, and the pot stands full at your feet.
fn by_the_full_pot() -> BrowserTab {
  tab = begin(number: "1", frame_rate: 4)
  rush(tab, pot_to_first_leak)
  wait_until(tab, "2:00")
  tab
}

// How high the water is drawn in a full vessel, and how many drops that is.
table brim(vessel: Str) -> (F64, F64) {
  "cup" => (22.0, 24.0)
  "pot" => (34.0, 56.0)
  else  => (58.0, 96.0)
}

fn carried(tab: BrowserTab, vessel: Str) -> Int { drops_in(tab, ".figure", vessel) }

fn standing(tab: BrowserTab, vessel: Str) -> Int { drops_in(tab, ".standing-{vessel}", vessel) }

fn drops_in(tab: BrowserTab, place: Str, vessel: Str) -> Int {
  (height, capacity) = brim(vessel)
  drawn = (tab.attribute(css("{place} .{vessel} .water"), "height") else "").to_float()
    else panic("it isn't drawn")
  (drawn / height * capacity).round().to_int_clamped()
}

fn marks(tab: BrowserTab, voice: Str) -> Int {
  (tab.attribute(css("path.voice-{voice}"), "d") else panic("no {voice}")).bytes.count(
    byte => byte == 'M'
  )
}

// The slosh, and all that rang or splashed with it.
fn tips_in(played: [Cue]) -> List<(Sound, Int)> {
  times = played.filter(cue => cue.sound == :slosh).map(cue => cue.at_ms)
  played
    .filter(cue => times.has(cue.at_ms) and cue.sound is not :tap | :hum)
    .map(cue => (cue.sound, cue.cents))
}

test "the pot is tipped into the pail on the way past, which is heard again but has no dots" {
  set_time_limit(120s)
  tab = by_the_full_pot()
  rush(tab, "down left left left t right right right down")
  wait(1s)
  expect remark(tab) == "You tip 56 drops into the tin pail." and bay_of(tab, ".figure") is 8 | 9
  expect carried(tab, "pot") == 0 and standing(tab, "pail") == 56
  wait(1s)
  expect bay_of(tab, ".standing-pot") == 11 and bay_of(tab, ".standing-pail") == 8
  expect_morning(tab, 21, "701 0 152 0 549")
  expect stains(tab) == [(2, "133"), (3, "160"), (7, "140"), (11, "116")]

  // 56 drops are four notes up the pail's scale, and eight drops' bend.
  tip = [(Sound.slosh, 0), (Sound.ring(:pail), 924)]
  expect tips_in(played_so_far()) == tip and heard(:ring(:pail)).size == 1
  expect ["pot", "jar", "pail", "floor"].map(voice => marks(tab, voice)) == [112, 40, 0, 549]
  expect tips_in(play_back(tab)) == tip
}

test "the teacup is tipped into the pail each hour, and the pail is emptied once" {
  set_time_limit(120s)
  tab = begin(number: "1", frame_rate: 4)
  rush(tab, "left left down" + " right".repeat(7) + " down left left left down")
  wait_until(tab, "2:00")
  expect bay_of(tab, ".standing-cup") == 11 and carried(tab, "pail") == 0
  rush(tab, "right right right down t down")
  while tab.count(css(".waiting li")) > 0 { wait(250ms) }
  expect carried(tab, "pail") == 24 and standing(tab, "cup") == 0
  wait_until(tab, "3:00")
  rush(tab, "down t down")
  wait_until(tab, "4:00")
  rush(tab, "down t down p")
  wait(1750ms)
  expect remark(tab) == "You pour 72 drops out of the window."
  expect_morning(tab, 19, "701 0 64 72 565")
  expect stains(tab).has((11, "132"))
}

test "a tip is refused with no water, and otherwise with nothing to tip it into" {
  set_time_limit(120s)
  tab = begin(number: "1", frame_rate: 4)
  tab.press("t")
  expect remark(tab) == no_water
  tab.press("down")
  expect remark(tab) == "{no_water} The copper pot is empty."
  tab.press("t")
  expect remark(tab) == no_water
  rush(tab, "right right right right right down")
  wait_until(tab, "2:00")
  rush(tab, "down t")
  expect remark(tab) == "There’s nothing here to tip it into." and carried(tab, "pot") == 56
  rush(tab, "left left left t t")
  wait(1250ms)
  expect remark(tab) == "There’s nothing here to tip it into. {no_water}"
  expect standing(tab, "pail") == 56
  expect_morning(tab, 13, "701 0 96 0 605")
}

test "a waiting tip can be called off, and a held T asks once" {
  set_time_limit(120s)
  tab = by_the_full_pot()
  rush(tab, "down left left left t")
  wait(250ms)
  expect tab.texts(css(".waiting :is(span, li)")) == ["1 waiting", "T tip"]
  tab.press("backspace")
  wait(1s)
  expect bay_of(tab, ".figure") == 8
  expect carried(tab, "pot") == 56 and standing(tab, "pail") == 0
  tab.key_down("t")
  for _ in 0..20 {
    wait(50ms)
    tab.key_repeat("t")
  }

  tab.key_up("t")
  expect remark(tab) == "You tip 56 drops into the tin pail." and standing(tab, "pail") == 56
}

test "what doesn't fit runs over onto the floor, and a link to that night shows the same" {
  set_time_limit(120s)
  tab = by_the_full_pot()
  rush(tab, "down" + " left".repeat(7) + " t")
  wait(2250ms)
  expect remark(tab) == "You tip 56 drops into the teacup. It spills 32 on the floor."
  expect carried(tab, "pot") == 0 and standing(tab, "cup") == 24
  expect_morning(tab, 9, "701 0 64 0 637")
  expect stains(tab).has((4, "32")) and marks(tab, "cup") == 0 and marks(tab, "floor") == 637
  theirs = open_tab(copy_link(tab), browser: "friend")
  expect morning_of(theirs) == morning_of(tab)
  expect tips_in(play_back(theirs)) == [(:slosh, 0), (:ring(:cup), 2000), (:splash, 0)]
}

// A phone shows only the bays round the candle, so a long walk takes several taps.
fn walk_in_view(tab: BrowserTab, bays: [Int]) {
  for bay in bays {
    box = tab.bounding_box(picture())
    expect 0.0 < box.x + box.width * bay_x(bay) / picture_width < 390.0
    press_bay(tab, bay, by: :finger)
    while tab.count(css(".figure.walking")) == 1 { wait(50ms) }
  }
}

test "on a phone, the pot is tipped into the pail by taps alone" {
  set_time_limit(240s)
  tab = choose_night(number: "1", screen: Screen { width: 390, height: 800 })
  for label in ["Begin the night", "Pick up the copper pot"] { tab.tap(label) }
  walk_in_view(tab, [8, 10, 11])
  tab.tap("Set down the copper pot")
  tab.set_frame_rate(4)
  wait_until(tab, "2:00")
  tab.set_frame_rate(20)
  tab.tap("Pick up the copper pot")
  walk_in_view(tab, [9, 8])
  tab.tap("Tip it in")
  expect remark(tab) == "You tip 56 drops into the tin pail."
  walk_in_view(tab, [10, 11])
  tab.tap("Set down the copper pot")
  tab.set_frame_rate(4)
  expect_morning(tab, 21, "701 0 152 0 549")
}
