import test_tabs { css, open_tab }
import ./playing { Ear, begin, sleep_until_morning }
import ./speaker { Speaker }

with test_tabs, Speaker = Ear {}

test "a worse night doesn't replace the best" {
  set_time_limit(120s)
  tab = begin()
  tab.store(:local, "records", `{"best":{"shower":97}}`)
  sleep_until_morning(tab)
  tab.click("Another night")
  expect tab.texts(css(".best")) == ["Best: 97% dry"]
}

test "a record that makes no sense is ignored" {
  tab = open_tab("/")
  tab.store(:local, "records", `{"best":{"shower":250}}`)
  tab.reload()
  expect tab.count(css(".best")) == 0 and tab.is_visible("Begin the night")
}
