// Pouring and releasing, by the cards and by the picture.
import test_tabs { css, wait }
import ../helpers { gauges, guide, ledger, open_town, press_keys, send, tally }

with test_tabs

test "a level pair stays where it is, and the page says why" {
  tab = open_town(1)
  send(tab, "A", 2)
  expect guide(tab)
    == "Line A won't move. Its upper car weighs 2, and has to weigh more than the lower car's 2."
  expect tally(tab) == ["0/4", "0", "3"] and ledger(tab) == ["4", "2", "0"]
  tab.click("Line A, bucket 3")
  expect not guide(tab).contains("won't move")
}

test "a dry cistern fills nothing, and a low one gives what it has" {
  tab = open_town(1)
  tab.click("Line B, bucket 1")
  expect guide(tab) == "The Market cistern is dry." and ledger(tab) == ["6", "0", "0"]
  send(tab, "A", 3)
  expect tab.count(css("#card-0 .bucket.dry")) == 1
  tab.click("Line A, bucket 4")
  expect guide(tab) == "The Gardens cistern is dry." and ledger(tab) == ["3", "3", "0"]
}

test "pressing a full bucket pours it back, with those after it" {
  tab = open_town(1)
  tab.click("Line A, bucket 4")
  tab.click("Line A, bucket 2")
  expect ledger(tab) == ["5", "1", "0"]
  expect tab.count(css(".bucket[aria-pressed=true]")) == 1
}

test "nothing is poured back from an empty tank or into a full cistern, and the page says why" {
  tab = open_town(1)
  press_keys(tab, "p a")
  expect guide(tab) == "Line A's tank is empty."
  send(tab, "A", 3)
  tab.click("Line B, bucket 1")
  send(tab, "A", 2)
  press_keys(tab, "p b")
  expect guide(tab) == "The Market cistern has no room to take that water back."
  expect tab.count(css("#card-1 [aria-pressed=true]")) == 1 and gauges(tab)[0] == "4/4"
}

test "in the picture, the upper car takes a bucket and the wheel releases the pair" {
  tab = open_town(1)
  tab.click(css("#line-0 .car:not(.upper)"))
  expect ledger(tab) == ["6", "0", "0"]
  for _ in 0..5 { tab.click(css("#line-0 .car.upper")) }
  expect guide(tab) == "Line A's tank holds only 4 buckets."
  tab.click(css("#line-0 .wheel"))
  wait(4s)
  expect gauges(tab) == ["4/4", "2/8"]
}

test "a pair that's rolling ignores a second release, but other moves needn't wait" {
  tab = open_town(1)
  tab.click("Line A, bucket 3")
  tab.double_click("Release line A")
  expect not guide(tab).contains("won't move") and tab.texts(css("#forecast-0")) == ["rolling…"]
  tab.click("Line B, bucket 1")
  tab.click("Release line B")
  expect tally(tab) == ["0/4", "2", "3"]
  wait(6s)
  expect gauges(tab) == ["2/4", "3/8"] and tally(tab) == ["3/4", "2", "3"]
}

test "a pair that's been filled again can be released before the picture has caught up" {
  tab = open_town(1)
  press_keys(tab, "a a a shift+a a")
  offered = tab.texts(css("#forecast-0"))
  tab.press("shift+a")
  expect tally(tab) == ["0/4", "2", "3"] and offered == ["ready"]
  wait(6s)
  expect gauges(tab) == ["4/4", "2/8"] and tally(tab) == ["2/4", "2", "3"]
}
