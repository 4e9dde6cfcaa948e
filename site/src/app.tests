// The page as a whole. page_tests/ has the tests of each part, by subject.
import test_tabs { css, open_tab, wait }
import ./page_tests/helpers { gauges, guide, ledger, open_town, send, tally }

with test_tabs

test "the first town has three terraces, and water only at the top" {
  tab = open_tab("/")
  wait(1s)
  expect tab.texts(css(".sign .name")) == ["Quay", "Market", "Gardens"]
  expect gauges(tab) == ["0/4", "6/8"]
  expect tab.texts(css(".wheel")) == ["A", "B"] and tab.count(css(".car")) == 4
  expect tab.texts(css(".rider")) == ["3", "1", "3", "3"]
  expect tab.texts(css(".weight")) == ["0", "2", "1", "1"]
  expect tab.texts(css("#card-1 .passenger")) == ["1", "3"]
  expect tab.texts(css(".release small")) == ["needs 3 more", "needs 1 more"]
}

test "the first town, played to the end, with every figure read back" {
  tab = open_town(1)
  tab.click("Line A, bucket 3")
  expect ledger(tab) == ["3", "3", "0"] and tab.texts(css("#forecast-0")) == ["ready"]

  send(tab, "A", 0)
  expect gauges(tab) == ["3/4", "3/8"] and tally(tab) == ["2/4", "1", "3"]
  expect guide(tab).ends_with("Use it again, to drive line B.")

  tab.click("Line B, bucket 1")
  expect tab.texts(css("#forecast-1")) == ["1 to the sea"]
  send(tab, "B", 0)
  expect ledger(tab) == ["5", "0", "1"] and tally(tab) == ["3/4", "2", "3"]
  expect tab.texts(css("#card-0 .lower .passenger")) == ["3"]

  tab.click("Line A, bucket 2")
  tab.click("Release line A")
  expect tab.is_disabled("Release line A") and tab.is_disabled("Line B, bucket 1")
  wait(4s)
  tab.click(css("#line-0 .car.upper"))
  expect gauges(tab) == ["4/4", "1/8"] and tally(tab) == ["4/4", "3", "3"]
  expect ledger(tab) == ["5", "0", "1"]
}

test "clicking and reloading at random never breaks the page" {
  set_time_limit(120s)
  open_town(each(1, 10)).run_random_steps(60)
}
