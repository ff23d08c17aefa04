import test_tabs { css, open_tab, role, wait }
import ./helpers {
  Ear, after_night_a, begin, copy_link, enter, ledger, morning_of, night_a, past_nights, play_back,
  play_night_a, sleep_until_morning,
}
import ./speaker { Speaker }

with test_tabs, Speaker = Ear {}

const damaged =
  "That link is damaged, so its night can’t be shown. Ask for it again, or play one of your own."

test "a link opens the same morning in another browser, to hear, and saves nothing there" {
  set_time_limit(120s)
  mine = after_night_a()
  address = copy_link(mine)
  expect address == night_a and mine.is_visible("The link is copied.")
  theirs = open_tab(address, browser: "friend")
  expect theirs.is_visible("A shared night") and not mine.is_visible("A shared night")
  expect morning_of(theirs) == morning_of(mine) and copy_link(theirs) == address
  heard = play_back(mine)
  expect heard.size > 701 and play_back(theirs) == heard
  expect theirs.stored_keys(:local).is_empty()
}

test "a shared morning doesn't call the night yours, but one that you played or kept does" {
  set_time_limit(120s)
  wording = css("h1 + p, .score h2")
  yours: List<Text> = ["You kept 5% of the rain off the floor.", "Your night, as music"]
  mine = begin(number: "1")
  sleep_until_morning(mine)
  expect mine.texts(wording) == yours
  theirs = open_tab(copy_link(mine), browser: "friend")
  expect theirs.texts(wording) == ["5% of the rain was kept off the floor.", "The night, as music"]
  mine.click("Another night")
  _ = past_nights(mine)
  mine.click(css("dialog tbody button"))
  expect mine.texts(wording) == yours
}

test "a shared night can be tried, and only that try is counted" {
  set_time_limit(120s)
  is_as_good = each(false, true)
  tab = open_tab(night_a)
  tab.click("Try this night")
  expect tab.address() == "/" and tab.attribute("A passing shower", "aria-pressed") == "true"
  expect tab.value("Night number") == "1" and tab.texts(css(".target, .best")) == ["15% to beat"]
  expect past_nights(tab).is_empty()
  tab.click("Close")
  if is_as_good {
    play_night_a(tab)
    expect tab.texts(css(".target")) == ["Your 15% matched 15%."]
  } else {
    enter(tab, "Begin the night")
    sleep_until_morning(tab)
    expect tab.texts(css(".target")) == ["Your 5% fell short of 15%."]
  }

  expect not tab.is_visible("A shared night")
  tab.reload()
  expect tab.texts(css(".best")) == [if is_as_good { "Best: 15% dry" } else { "Best: 5% dry" }]
  expect past_nights(tab).size == 1
}

test "a shared morning outlasts a reload, until it's left" {
  tab = open_tab(night_a)
  tab.reload()
  expect tab.is_visible("A shared night")
  tab.click("Another night")
  expect tab.address() == "/" and tab.count(css(".target")) == 0
  tab.reload()
  expect tab.is_visible("Begin the night") and not tab.is_visible(damaged)
}

test "a damaged link opens the first screen, which says so, and a night can be begun" {
  set_time_limit(120s)
  start = "/#night=".size
  var links =
    [night_a.size - 1, (start + night_a.size) / 2, start, 4].map(size => Text(night_a[..size]))
  for at in 2..night_a.size by 7 {
    links.push(night_a[..at] + (if night_a[at] == 'B' { "7" } else { "B" }) + night_a[at + 1..])
  }

  tab = open_tab("/")
  for address in links {
    tab.visit(address)
    tab.reload()
    expect tab.texts(role(:alert)) == [damaged] and tab.count(css(".morning")) == 0
  }

  expect tab.stored_keys(:local).is_empty()
  enter(tab, "Begin the night")
  wait(3s)
  expect tab.texts(role(:timer)) == ["12:05 am"] and tab.address() == "/"
}

test "a link that's pasted in during a night ends it, and Back leaves the link" {
  set_time_limit(120s)
  tab = begin()
  wait(3s)
  if each(false, true) { tab.click("Pause") }
  tab.visit(night_a)
  sleep_until_morning(tab)
  expect ledger(tab) == "701 0 56 56 589" and tab.stored_keys(:local).is_empty()
  tab.back()
  expect tab.is_visible("Begin the night")
}

test "a link that's pasted over another opens its own morning, with the needle at the start" {
  tab = open_tab(night_a)
  tab.click("Watch the night")
  tab.click("Play it back")
  wait(3s)
  tab.visit("/#night=shower-1-.64034f9b")
  expect ledger(tab) == "701 0 40 0 661" and tab.value("Time of night") == "0"
  expect tab.is_visible("Play it back")
}
