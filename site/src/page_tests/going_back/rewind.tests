// Leaving a dead end. test/double_taps.mjs tries a Rewind that holds the page still.
import test_tabs { css, wait }
import ../helpers { dead_end_warning, gauges, goal, guide, open_town, reach_dead_end, send, tally }

with test_tabs

test "a dead end is announced, and Rewind goes back to just before the mistake" {
  tab = open_town(1)
  reach_dead_end(tab)
  send(tab, "B", 1)
  expect guide(tab) == "{dead_end_warning} The Gardens will run short of water."
  tab.click("Rewind")
  expect gauges(tab) == ["3/4", "3/8"] and tally(tab) == ["2/4", "1", "3"]
}

test "a double click on Rewind only rewinds, and Hint works afterwards" {
  set_time_limit(120s)
  tab = open_town(42)
  send(tab, "B", 0)
  tab.double_click("Rewind")
  expect tally(tab)[1] == "0" and tab.count(css(".hinted")) == 0
  expect guide(tab) == goal
  tab.click("Hint")
  expect guide(tab).ends_with("You can finish in 11 releases.")
}

test "a double tap on Rewind only rewinds too" {
  set_time_limit(120s)
  tab = open_town(1)
  reach_dead_end(tab)
  tab.tap("Rewind")
  wait(100ms)
  tab.tap("Hint")
  expect tally(tab)[1] == "1" and tab.count(css(".hinted")) == 0
}

test "the keyboard keeps its place after Rewind" {
  tab = open_town(1)
  reach_dead_end(tab)
  tab.press_in("Rewind", "enter")
  expect tab.is_focused("Hint")
}

test "for half a second after Rewind, Hint ignores a tap, but not a click" {
  set_time_limit(120s)
  (is_tap, pause, is_heard) = each((true, 450ms, false), (true, 600ms, true), (false, 100ms, true))
  tab = open_town(1)
  reach_dead_end(tab)
  tab.press_in("Rewind", "enter")
  wait(pause)
  if is_tap { tab.tap("Hint") } else { tab.click("Hint") }
  expect (tab.count(css(".hinted")) == 1) == is_heard
}
