import test_tabs { css, open_tab }
import ./helpers { Ear, begin, catch_first_leak, ledger, sleep_until_morning }
import ./speaker { Speaker }

with test_tabs, Speaker = Ear {}

test "a worse night doesn't replace the best" {
  set_time_limit(120s)
  tab = begin()
  tab.store(:local, "records", `{"best":{"shower":97}}`)
  sleep_until_morning(tab)
  tab.click("Another night")
  expect tab.texts(css(".best")) == ["Best: 97% dry"]
}

test "a better night replaces its own storm's best, and no other's" {
  set_time_limit(480s)
  tab = begin(storm: "The great gale")
  tab.store(:local, "records", `{"best":{"shower":1,"gale":2}}`)
  _ = catch_first_leak(tab)
  sleep_until_morning(tab)
  expect ledger(tab).starts_with("1,464 0 ")
  in_vessels = tab.texts(css(".ledger dd"))[2].to_int() else panic("not a count")
  tab.click("Another night")
  expect tab.texts(css(".best")) == ["Best: 1% dry", "Best: {in_vessels * 100 / 1464}% dry"]
}

test "a record that makes no sense is ignored" {
  tab = open_tab("/")
  tab.store(:local, "records", `{"best":{"shower":250}}`)
  tab.reload()
  expect tab.count(css(".best")) == 0 and tab.is_visible("Begin the night")
}
