import test_tabs { BrowserTab, css, open_tab, role, wait }
import ./diary { Diary }
import ./helpers {
  Ear, after_night_a, begin, copy_link, enter, expect_apart, ledger, morning_of, night_a,
  past_nights, play_back, press_point, sleep_until_morning, store_night,
}
import ./speaker { Speaker }

with test_tabs, Speaker = Ear {}

const row_a = "A passing shower Driest 1 Mar 1, 2027 15%"
const untouched = "A passing shower 1 Mar 1, 2027 5%"

fn open_row(tab: BrowserTab, number: Int) {
  tab.click(css("dialog tbody tr:nth-child({number}) button"))
}

fn sleep_through_shower_one(tab: BrowserTab) {
  tab.type("Night number", "1")
  enter(tab, "Begin the night")
  sleep_until_morning(tab)
  tab.click("Another night")
}

test "there are no past nights at first" {
  tab = open_tab("/")
  expect past_nights(tab).is_empty() and tab.is_visible("There are none yet.")
}

test "a kept night has the same morning, score, sounds and link, and is listed just once" {
  set_time_limit(120s)
  tab = after_night_a()
  (morning, heard) = (morning_of(tab), play_back(tab))
  tab.reload()
  expect past_nights(tab) == [row_a]
  stored = tab.stored_keys(:local)
  open_row(tab, 1)
  expect morning_of(tab) == morning and play_back(tab) == heard and copy_link(tab) == night_a
  expect tab.count(css(".target, .unsaved")) == 0 and not tab.is_visible("A shared night")
  tab.click("Another night")
  expect past_nights(tab) == [row_a] and tab.stored_keys(:local) == stored
}

test "the latest ten are kept with the driest, an old best survives, and giving up keeps nothing" {
  set_time_limit(300s)
  tab = after_night_a()
  tab.store(:local, "records", `{"best":{"shower":97}}`)
  tab.click("Another night")
  for _ in 0..11 { sleep_through_shower_one(tab) }
  enter(tab, "Begin the night")
  wait(5s)
  for label in ["Pause", "Give up the night"] { enter(tab, label) }
  expect tab.texts(css(".best")) == ["Best: 97% dry"]
  expect past_nights(tab) == List.filled(10, Text(untouched)) + [row_a]
  expect tab.stored_keys(:local).count(key => key.starts_with("night/")) == 11
}

test "a night is the newest even if the clock has been put back, and the earlier wins a tie" {
  set_time_limit(120s)
  tab = open_tab("/")
  store_night(tab, each(7, 4_294_967_295), Diary { weather: :downpour, number: 1 })
  store_night(tab, 3, Diary { weather: :shower, number: 1 }, day: "9999-12-31")
  sleep_through_shower_one(tab)
  expect past_nights(tab) == [
    untouched,
    "A downpour Driest 1 Feb 14, 2027 16%",
    "A passing shower Driest 1 Dec 31, 9999 5%",
  ]
}

test "an unreadable night costs no other, and is left where it is" {
  set_time_limit(120s)
  tab = open_tab("/")
  for serial in 0..2 {
    store_night(tab, serial, Diary { weather: :downpour, number: 1 })
  }

  whole = tab.stored(:local, "night/0") else ""
  ruins = ["", "[]", whole[..40], whole.replace("downpour", "gale"), whole.replace("2027", "20x7")]
  for index, ruin in ruins { tab.store(:local, "night/{index + 1}", ruin) }
  sleep_through_shower_one(tab)
  expect past_nights(tab)
    == ["A passing shower Driest 1 Mar 1, 2027 5%", "A downpour Driest 1 Feb 14, 2027 16%"]
  for index, ruin in ruins { expect tab.stored(:local, "night/{index + 1}") == ruin }
}

test "if the browser won't save, the morning says so, and nothing that was kept is lost" {
  set_time_limit(120s)
  tab = begin(number: "1")
  for serial in 0..10 {
    store_night(tab, serial, Diary { weather: :gale, number: 1 })
  }

  stored = tab.stored_keys(:local)
  tab.set_storage_full(true)
  sleep_until_morning(tab)
  expect tab.texts(role(:alert))
    == ["This browser wouldn’t save the night. Copy its link to keep it."]
  expect ledger(tab) == "701 0 40 0 661" and copy_link(tab).starts_with("/#night=shower-1-.")
  tab.click("Try this night")
  expect tab.is_visible("5% to beat") and tab.stored_keys(:local) == stored

  // Once there's room, the next night is saved, though it's no better.
  tab.set_storage_full(false)
  enter(tab, "Begin the night")
  sleep_until_morning(tab)
  expect tab.count(role(:alert)) == 0
  tab.reload()
  expect tab.texts(css(".best")) == ["Best: 5% dry"] and past_nights(tab).size == 11
}

test "nights that end together in two tabs are both kept, and a third tab's list shows them" {
  set_time_limit(120s)
  onlooker = open_tab("/")
  expect past_nights(onlooker).is_empty()
  for storm in ["A passing shower", "A downpour"] {
    _ = begin(storm: storm, number: "1", frame_rate: 4)
  }

  wait(175s)
  expect onlooker.texts(css("dialog tbody tr")).sorted()
    == ["A downpour Driest 1 Mar 1, 2027 16%", "A passing shower Driest 1 Mar 1, 2027 5%"]
  expect onlooker.texts(css(".best")) == ["Best: 5% dry", "Best: 16% dry"]
}

test "nothing overlaps or is cut off on the first screen, or in a list of eleven nights" {
  set_time_limit(120s)
  tab = open_tab(night_a[..40])
  for serial in 0..11 {
    diary = Diary { weather: :shower, number: if serial == 0 { 999_999 } else { 1 } }
    store_night(tab, serial, diary, day: "2026-12-28")
  }

  tab.store(:local, "records", `{"best":{"shower":100,"downpour":100,"gale":100}}`)
  for width in [390, 1280] {
    tab.resize(width, 800)
    expect_apart(
      tab,
      ".stage, .evening :is(h1, p, button, label, form small, .begin small)",
      "main",
    )
    expect past_nights(tab).size == 11
    expect_apart(tab, "dialog :is(h2, p, button, .driest, td:not(:first-child))", "dialog")
    expect not tab.overflows_horizontally(css("dialog :is(div, td)"))
    tab.click("Close")
  }
}

test "a click anywhere on a row opens its night" {
  tab = open_tab("/")
  for serial in 0..3 {
    store_night(tab, serial, Diary { weather: :gale, number: serial + 1 })
  }

  _ = past_nights(tab)
  row = css("dialog tbody tr:nth-child(3)")
  press_point(tab, row, (tab.bounding_box(row).width - 10.0, 10.0))
  expect tab.is_visible("The great gale, number 1")
}
