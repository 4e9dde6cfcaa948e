// Calling a release back. Town 42 starts with 4, 5, 4 and 8 buckets, from the Market up.
import test_tabs { BrowserTab, css, wait }
import ../helpers {
  dead_end_warning, figures, finish_first_town, gauges, guide, ledger, open_town, preview, reload,
  send, stars, stored, tally,
}

with test_tabs

// The buckets in each line's upper car, from A on.
fn tanks(tab: BrowserTab) -> List<Int> {
  List.filled_by(tab.count(css("fieldset")), i => tab.count(css("#card-{i} [aria-pressed=true]")))
}

fn sea(tab: BrowserTab) -> Text { ledger(tab)[2] }

test "there's nothing to call back until a release, and then the car is ready to go again" {
  tab = open_town(1)
  expect tab.is_disabled("Call back")
  tab.click("Line A, bucket 3")
  expect tab.is_disabled("Call back")
  send(tab, "A", 0)
  tab.click("Call back")
  expect tally(tab) == ["0/4", "0", "3"] and tanks(tab) == [3, 0] and gauges(tab) == ["0/4", "3/8"]
  expect tab.texts(css("#forecast-0")) == ["ready"] and tab.is_disabled("Call back")
  send(tab, "A", 0)
  expect tally(tab) == ["2/4", "1", "3"]
}

test "water comes back from the sea, and can be saved on a second try" {
  set_time_limit(120s)
  tab = open_town(42)
  send(tab, "C", 2)
  expect sea(tab) == "2"
  tab.click("Call back")
  expect tanks(tab)[2] == 2 and gauges(tab)[2] == "2/4" and sea(tab) == "0"
  tab.click("Line E, bucket 2")
  send(tab, "C", 0)
  expect gauges(tab)[1] == "5/5" and sea(tab) == "0"
}

test "other cars keep what's been poured since, the queue forms again, and Undo empties them all" {
  set_time_limit(120s)
  tab = open_town(42)
  queue = tab.texts(css("#terraces li"))[0]
  expect queue.ends_with("Waiting: a porter for the Summit, a rider for the Summit.")
  send(tab, "F", 3)
  expect tab.count(css(".queue")) == 0
  for control in ["Line D, bucket 3", "Line A, bucket 1", "Call back"] { tab.click(control) }
  expect tanks(tab) == [1, 0, 0, 3, 0, 3]
  expect gauges(tab) == ["1/5", "5/5", "1/4", "7/8"] and sea(tab) == "0"
  expect tab.texts(css("#terraces li"))[0] == queue
  expect tab.name_of(css(".queue .passenger:first-of-type")) == "a porter for the Summit"
  tab.click("Undo")
  expect tanks(tab) == [0, 0, 0, 0, 0, 0]
}

test "what's been poured since goes back, if it's in the same line or came down with the car" {
  tab = open_town(1)
  send(tab, "A", 3)
  for control in ["Line {each("A", "B")}, bucket 1", "Call back"] { tab.click(control) }
  expect tanks(tab) == [3, 0] and gauges(tab) == ["0/4", "3/8"] and ledger(tab) == ["3", "3", "0"]
}

test "what the line's cistern has no room for goes back to the car that was emptied into it" {
  set_time_limit(120s)
  tab = open_town(42)
  tab.click("Line D, bucket 3")
  send(tab, "A", 3)
  send(tab, "C", 2)
  for control in ["Line C, bucket 2", "Line D, bucket 1"] { tab.click(control) }
  expect tanks(tab) == [0, 0, 2, 0, 0, 0]
  tab.click("Call back")
  expect tally(tab)[1] == "1" and tanks(tab) == [0, 0, 2, 1, 0, 0]
  expect gauges(tab) == ["4/5", "5/5", "4/4", "5/8"] and sea(tab) == "0"
}

test "a second press takes back the release before, in every tab and after a reload" {
  set_time_limit(120s)
  (tab, other) = (open_town(42), open_town(42))
  tab.set_frame_rate(4)
  for letter in ["F", "D"] { send(tab, letter, 3) }
  tab.click("Call back")
  expect tally(tab)[1] == "1" and tanks(tab) == [0, 0, 0, 3, 0, 0]
  expect gauges(tab)[0] == "1/5" and sea(tab) == "3" and figures(other) == figures(tab)
  tab.click("Call back")
  expect figures(other) == figures(tab)
  reload(tab)
  for shown in [tab, other] {
    expect tally(shown)[1] == "0" and tanks(shown) == [0, 0, 0, 3, 0, 3]
    expect gauges(shown)[0] == "1/5" and sea(shown) == "0"
  }
}

test "r leaves a dead end and closes a preview, and a ride that's called back brings no warning" {
  set_time_limit(120s)
  tab = open_town(42)
  send(tab, "B", 0)
  tab.click("Preview line E")
  expect guide(tab).starts_with(dead_end_warning) and tab.count(css(".culprit")) == 2
  expect not preview(tab).is_empty()
  tab.press("r")
  expect not guide(tab).contains(dead_end_warning) and preview(tab) == [] and tally(tab)[0] == "0/9"
  expect tab.count(css(".culprit, .warning-sign, .warning-badge, .ghosts")) == 0

  tab.click("Release line B")
  wait(1s)
  expect tab.texts(css("#forecast-1")) == ["rolling…"]
  tab.click("Call back")
  for _ in 0..8 {
    expect not guide(tab).contains(dead_end_warning) and tally(tab) == ["0/9", "0", "11"]
    wait(500ms)
  }
}

test "a finish can be called back, all the way to the start, and keeps its stars" {
  tab = open_town(1)
  finish_first_town(tab)
  tab.click("Call back")
  expect tally(tab) == ["3/4", "2", "3"] and tanks(tab) == [2, 0]
  expect gauges(tab) == ["2/4", "1/8"] and sea(tab) == "1" and stars(tab) == "3 stars"
  reload(tab)
  tab.double_click("Call back")
  expect tally(tab) == ["0/4", "0", "3"] and tanks(tab) == [3, 0] and stars(tab) == "3 stars"
}

test "a call back ends a hint" {
  tab = open_town(1)
  send(tab, "A", 3)
  tab.click("Hint")
  expect tab.count(css(".hinted")) == 1
  tab.click("Call back")
  expect tab.count(css(".hinted")) == 0
}

test "with no release, r leaves a hint, a preview and the taking back of Start over" {
  tab = open_town(1)
  send(tab, "A", 3)
  for control in ["Start over", "Hint", "Preview line A"] { tab.click(control) }
  before = (tab.screen(), stored(tab))
  tab.press("r")
  expect (tab.screen(), stored(tab)) == before and tab.is_disabled("Call back")
  for control in ["Undo", "Call back"] { tab.click(control) }
  expect tanks(tab) == [3, 0]
}

test "the help explains it, and lists its key" {
  tab = open_town(1)
  tab.click("How to play")
  expect tab.has_text(css(".help"), "Call back takes back the latest release")
  expect tab.has_text(css(".help .shortcuts"), "Call back")
}
