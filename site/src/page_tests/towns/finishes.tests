// Finishing a town, and the stars that it earns.
import test_tabs { css }
import ../helpers { finish_first_town, ledger, open_town, send, tally, town_name }

with test_tabs

test "making par earns three stars, and leads to a fresh game in the next town" {
  tab = open_town(1)
  finish_first_town(tab)
  expect tab.is_visible("Right on par") and tab.count(css(".finish .earned")) == 3
  expect tab.count(css(".house:not(.lit)")) == 0 and tab.count(css(".burst")) == 5
  expect tab.is_focused("On to Port Tremouth")
  tab.click("On to Port Tremouth")
  expect town_name(tab) == "Port Tremouth" and tally(tab) == ["0/4", "0", "3"]
  tab.back()
  expect town_name(tab) == "Polperrin" and tally(tab) == ["0/4", "0", "3"]
}

test "one release over par earns two stars, and the town can be played again" {
  tab = open_town(1)
  finish_first_town(tab, is_one_over: true)
  expect tab.is_visible("1 over par") and tab.count(css(".finish .earned")) == 2
  expect tab.texts(css(".finish p")) == ["That took 4 releases. It can be done in 3."]
  expect tab.count(css(".burst")) == 0
  tab.click("Play again")
  expect tally(tab) == ["0/4", "0", "3"]
}

test "two releases over par earn one star" {
  tab = open_town(1)
  for (letter, buckets) in [("A", 3), ("B", 1), ("B", 1), ("B", 1), ("A", 2)] {
    send(tab, letter, buckets)
  }

  expect tab.is_visible("2 over par") and tab.count(css(".finish .earned")) == 1
  expect tab.texts(css(".finish p")) == ["That took 5 releases. It can be done in 3."]
  expect tab.count(css(".burst")) == 0 and ledger(tab) == ["3", "0", "3"]
}
