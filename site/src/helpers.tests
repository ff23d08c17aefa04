// All that more than one file of tests needs.
import json
import test_tabs { BoundingBox, BrowserTab, css, open_blank_tab, role, wait }
import ./diary { Diary }
import ./mix { Cue }
import ./night_code
import ./roof { Bay, Roof }
import ./sounds { Sound }
import ./speaker { Speaker }

// Presses a button by key. A click that leads into the night has its position read, which moves a
// test to Chromium, where a whole night takes four times as long.
pub fn enter(tab: BrowserTab, label: Str) { tab.press_in(label, "enter") }

pub type Pointer = mouse | finger

// A phone or a tablet is worked by finger, and a desktop by mouse.
pub data Screen { width: Int, height: Int, pointer: Pointer = :finger }

pub const phone = Screen { width: 390, height: 664 }

// Opens the first screen, and chooses a night. A test that relies on where the leaks are gives a
// number, and any other takes the one that's drawn. A low frame rate makes a long night quick to
// test, and 4 is the lowest that keeps its time.
pub fn choose_night(
  storm: Str = "A passing shower",
  number: Str? = none,
  screen: Screen? = none,
  frame_rate: Int = 10,
) -> BrowserTab {
  tab = open_blank_tab()
  if screen is some(device) {
    if device.pointer == :finger { tab.add_touch_screen() }
    tab.resize(device.width, device.height)
  }

  tab.visit("/")
  tab.set_frame_rate(frame_rate)
  if number is some(typed) { tab.type("Night number", typed) }
  tab.click(storm)
  tab
}

// A test that gives a screen is in Chromium anyway, so it loses nothing by a click.
pub fn begin(
  storm: Str = "A passing shower",
  number: Str? = none,
  screen: Screen? = none,
  frame_rate: Int = 10,
) -> BrowserTab {
  tab = choose_night(storm: storm, number: number, screen: screen, frame_rate: frame_rate)
  if screen is none { enter(tab, "Begin the night") } else { tab.click("Begin the night") }
  tab
}

// Where things are in the picture of the attic. These figures aren't taken from layout.stet, so
// that the tests would notice a slip there.
pub const picture_width = 1200.0
const first_bay_x = 120.0
const bay_width = 80.0
pub const at_window = 400.0
pub const at_wall = 480.0
pub const at_floor = 600.0

pub fn bay_x(bay: Int) -> F64 { first_bay_x + bay_width * F64(bay) }

pub fn bay_under(x: F64) -> Int { ((x - first_bay_x) / bay_width).round().to_int_clamped() }

// The target for whatever matches `selector` in one bay.
pub fn in_bay(selector: Str, bay: Int) -> Text {
  css("{selector}[transform^='translate({bay_x(bay).to_fixed(0)} ']")
}

// Clicks or taps a point of the target. A picture's points are its own, and any other's are pixels.
pub fn press_point(tab: BrowserTab, target: Str, point: (F64, F64), by: Pointer = :mouse) {
  match by {
    :mouse => {
      tab.point_at(target, point.0, point.1)
      tab.pointer_down()
      tab.pointer_up()
    }
    :finger => {
      tab.finger_down(target, point.0, point.1)
      tab.finger_up()
    }
  }
}

pub fn picture() -> Text { role(:img, "The attic") }

pub fn press_bay(tab: BrowserTab, bay: Int, y: F64 = at_wall, by: Pointer = :mouse) {
  press_point(tab, picture(), (bay_x(bay), y), by: by)
}

// Presses whatever is in front at this point of the window.
pub fn press_window(tab: BrowserTab, point: (F64, F64), by: Pointer = :mouse) {
  front = if tab.count(role(:dialog)) == 1 { role(:dialog) } else { css("main") }
  whole = tab.bounding_box(front)
  press_point(tab, front, (point.0 - whole.x, point.1 - whole.y), by: by)
}

// The point that's halfway down a box, and this far across it.
pub fn middle(box: BoundingBox, across: F64 = 0.5) -> (F64, F64) {
  (box.x + box.width * across, box.y + box.height / 2.0)
}

// All that a click could ask for shows in the page's words, or in the mark where a walk ends.
pub fn state(tab: BrowserTab) -> (Text, Text?) {
  is_walking = tab.count(css(".destination")) == 1
  (tab.screen(), if is_walking { tab.attribute(css(".destination"), "cx") } else { none })
}

// The bay that something is drawn in. Its transform begins "translate(X Y)".
pub fn bay_of(tab: BrowserTab, selector: Str, text: Str? = none) -> Int {
  transform =
    tab.attribute(css(selector, text: text), "transform") else panic("it has no transform")
  (x, _) = transform["translate(".size..].cut(' ')
  bay_under(x.to_float() else panic("it has no x"))
}

// The line under the attic, which is the night's only status.
pub fn remark(tab: BrowserTab) -> Text {
  [line] = tab.texts(role(:status)) else panic("there should be one status")
  line
}

pub const no_hole = "There’s no hole above you. Stand right under one."
pub const no_water = "Pick up something with water in it first."

pub fn stands_holding(tab: BrowserTab, bay: Int, vessel: Str) -> Bool {
  bay_of(tab, ".figure") == bay and tab.count(css(".figure:not(.walking) .{vessel}")) == 1
}

pub fn waiting(tab: BrowserTab) -> List<Text> { tab.texts(css(".waiting li")) }

// The drops of rain, and then those on the roof, in vessels, poured away and on the floor.
pub fn ledger(tab: BrowserTab) -> Text { tab.texts(css(".ledger dd")).join(" ") }

// Takes the copper pot to the first leak before a drop has landed, and returns the leak's bay. This
// uses the night's first 2.7 seconds.
pub fn catch_first_leak(tab: BrowserTab) -> Int {
  tab.click("Pick up the copper pot")
  wait(700ms)
  leak = bay_of(tab, ".hole")
  press_bay(tab, leak)
  tab.click("Set down the copper pot")
  wait(2s)
  leak
}

// It stands in for the browser's audio, and the test reads back its calls.
pub data Ear {}

pub Ear is Speaker {
  fn wake(self) {}
  fn play(self, _cue: Cue) {}
  fn set_rain(self, _gain: F64) {}
  fn set_muted(self, _is_muted: Bool) {}
}

pub fn played_so_far() -> List<Cue> { Speaker.play.calls.map(call => call.args.cue) }

pub fn heard(sound: Sound) -> List<Cue> { played_so_far().filter(cue => cue.sound == sound) }

pub fn sleep_until_morning(tab: BrowserTab) {
  tab.set_frame_rate(4)
  wait(175s)
}

// Waits until the clock shows a time such as "3:25", and has done for a quarter of a second at
// most.
pub fn wait_until(tab: BrowserTab, time: Str) {
  while minutes_to(clock(tab)) + 5 < minutes_to(time) { wait(2s) }
  while clock(tab) != time { wait(250ms) }
}

fn minutes_to(time: Str) -> Int {
  [hour, minute] =
    time.split(':').list().filter_map(part => part.to_int()) else panic("it isn't a time")
  hour % 12 * 60 + minute
}

// The morning has no clock, and comes at six.
pub fn clock(tab: BrowserTab) -> Text {
  shown = tab.texts(role(:timer)).first() else return "6:00"
  shown.strip_suffix(" am") else panic("it isn't a time of night")
}

fn wait_for_morning(tab: BrowserTab) {
  while tab.count(css(".morning")) == 0 { wait(10s) }
  wait(2s)
}

pub fn expect_morning(tab: BrowserTab, percent: Int, drops: Str) {
  wait_for_morning(tab)
  expect tab.is_visible("You kept {percent}% of the rain off the floor.") and ledger(tab) == drops
}

// Each stain's bay and its drops, from the left.
pub fn stains(tab: BrowserTab) -> List<(Int, Text)> {
  counts = tab.texts(css(".stain-count"))
  List.filled_by(counts.size, at => (bay_of(tab, ".stain-count:nth-of-type({at + 1})"), counts[at]))
}

// Presses each of these keys, with no gap between them.
pub fn rush(tab: BrowserTab, names: Str) {
  for name in names.words() { tab.press(name) }
}

// In shower 1, these keys take the copper pot to the first leak, which is in bay 11.
pub const pot_to_first_leak = "down right right right right right down"

// Begins the night that's chosen, which should be shower 1, and plays it to a morning of 15%. The
// pot catches the first leak, and is emptied once.
pub fn play_night_a(tab: BrowserTab) {
  tab.set_frame_rate(4)
  enter(tab, "Begin the night")
  rush(tab, "{pot_to_first_leak} left left left left")
  wait(25_500ms)
  tab.press("up")
  wait(61_500ms)
  expect tab.texts(role(:timer)) == ["3:00 am"]
  rush(tab, "right right right right down p right right right right right down")
  wait(89s)
}

pub fn after_night_a() -> BrowserTab {
  tab = choose_night(number: "1")
  play_night_a(tab)
  tab
}

// Copies the morning's link, and returns it from its path on.
pub fn copy_link(tab: BrowserTab) -> Text {
  tab.click("Copy link")
  copied = tab.copied() else panic("nothing was copied")

  // Each of a test's browsers has a host of its own under this one.
  (host, path) = copied.cut_text("page.test")
  expect host.starts_with("https://")
  path else panic("the link isn't to this site")
}

// All that a morning shows of its night, with every note of the score. The words round the
// percentage are left out, since a shared morning has its own.
pub fn morning_of(tab: BrowserTab) -> List<Text> {
  parts = ["cup", "jar", "pot", "crock", "pail", "floor"]
  score = parts.map(part => tab.attribute(css("path.voice-{part}"), "d") else panic("no {part}"))
  tab.texts(css(".name span, h1"))
    + tab.texts(css("h1 + p"))[0]
      .words()
      .list()
      .filter(word => word.ends_with("%"))
      .map(word => Text(word))
    + [ledger(tab)]
    + score
    + stains(tab).map(((bay, drops)) => "{drops} in bay {bay}")
}

// Plays the whole score, and returns what was heard.
pub fn play_back(tab: BrowserTab) -> List<Cue> {
  wait(4s)
  earlier = Speaker.play.calls.size
  tab.set_frame_rate(4)
  tab.click("Play it back")
  wait(174s)
  played_so_far()[earlier..]
}

// Night A's link, for tests that don't need to play it.
pub const night_a = "/#night=shower-1-00o0l00U0U0U0U0zzzzzzzzzzzzzzzzzzzzzzzzzzzzzzzzzzzzzzzzzBIzzzzzzzzzzzzzzzzzzzzzzzzzzzzzzzzzzzzzzzzzzzzzzzzzzzzzzzzzzzzzzzzzzzzzzzzzzzzzzzzzzzzzzzzzzzzzzzzzzzpwl00K0e0e0e0e0e000.db6d8ffe"

// Opens "Past nights", and returns its rows.
pub fn past_nights(tab: BrowserTab) -> List<Text> {
  tab.click("Past nights")
  tab.texts(css("dialog tbody tr:has(button)"))
}

// Stores a night as if it had been played on this browser.
pub fn store_night(tab: BrowserTab, serial: Int, diary: Diary, day: Str = "2027-02-14") {
  entry = json.fill(
    `{"serial": ?, "played_at": ?, "code": ?}`,
    serial,
    "{day}T12:00:00Z",
    night_code.write(diary),
  )
  tab.store(:local, "night/{serial}", entry)
}

// Each of these is inside `frame`, and none overlaps another.
pub fn expect_apart(tab: BrowserTab, selector: Str, frame: Str) {
  (boxes, edge) = (tab.bounding_boxes(css(selector)), tab.bounding_box(css(frame)))
  for at, box in boxes {
    expect edge.x <= box.x and box.x + box.width <= edge.x + edge.width + 0.5
    expect edge.y <= box.y and box.y + box.height <= edge.y + edge.height + 0.5
    expect not boxes[..at].any(other => other.overlaps(box))
  }

  expect not tab.overflows_horizontally(css("html, {frame}"))
}

// There are ridges at 3 and 9, and a valley at 6. The second ridge is steeper on its right.
pub fn twin_gables(holes: [Bay], patches: u8 = 2) -> Roof {
  var roof = Roof([1, 2, 3, 4, 3, 2, 1, 2, 4, 5, 3, 2, 1], patches)
  for bay in holes { roof.crack(bay) }
  roof
}
