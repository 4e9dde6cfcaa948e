// The second click of a double click, when the first has changed what's under the pointer.
import test_tabs { css }
import ./playing { guide, open_town, send, tally }

with test_tabs

test "a double click on Rewind only rewinds, and Hint works afterwards" {
  set_time_limit(120s)
  tab = open_town(42)
  send(tab, "B", 0)
  tab.double_click("Rewind")
  expect tally(tab)[1] == "0" and tab.count(css(".hinted")) == 0
  expect guide(tab) == "Get each rider to the terrace whose number they wear."
  tab.click("Hint")
  expect guide(tab).ends_with("You can finish in 11 releases.")
}
