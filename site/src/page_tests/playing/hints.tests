// Asking for a hint, and following it.
import test_tabs { BrowserTab, css }
import ../helpers { guide, open_town, send, tally }

with test_tabs

test "a hint follows the player through one release, and counts what's been wasted" {
  tab = open_town(1)
  tab.click("Hint")
  expect guide(tab) == "Add 3 buckets to line A. You can finish in 3 releases."
  expect tab.texts(css(".hinted .letter")) == ["A"]
  tab.click("Line A, bucket 4")
  expect guide(tab).starts_with("Pour 1 bucket from line A back into the Gardens cistern.")
  tab.click("Line A, bucket 4")
  expect guide(tab).starts_with("Release line A.")
  send(tab, "A", 0)
  expect tab.count(css(".hinted")) == 0

  send(tab, "A", 1)
  tab.click("Hint")
  expect guide(tab) == "Add 1 bucket to line B. You can finish in 2 more releases, for 4 in all."
}

test "once a release has been made, a hint tells those to come from the total" {
  tab = open_town(1)
  send(tab, "A", 3)
  tab.click("Hint")
  expect guide(tab).ends_with("You can finish in 2 more releases, for 3 in all.")
  send(tab, "B", 1)
  tab.click("Hint")
  expect guide(tab) == "Add 2 buckets to line A. You can finish in 1 more release, for 3 in all."
}

test "Undo puts a hint away" {
  tab = open_town(1)
  tab.click("Line A, bucket 1")
  tab.click("Hint")
  expect tab.count(css(".hinted")) == 1
  tab.click("Undo")
  expect tab.count(css(".hinted")) == 0
}

test "a hint says when to park water" {
  tab = open_town(3)
  send(tab, "A", 2)
  tab.click("Line A, bucket 1")  // Line B needs three buckets, and its cistern is full with two.
  expect tab.texts(css("#forecast-0")) == ["1 to the sea"]
  tab.click("Hint")
  expect guide(tab).starts_with("Park 1 bucket in line B, to make room in the Market cistern.")
  tab.click("Line B, bucket 1")
  expect tab.texts(css("#forecast-0")) == ["ready"]
}

fn obey(tab: BrowserTab, hint: Str) {
  match hint.replace(".", "").replace(",", "").split(' ').list() {
    ["Release", "line", letter, ..] => send(tab, letter, 0)
    [verb, count, _, _, "line", letter, ..] => {
      full = tab.count(css(`[aria-label="Line ` + letter + `"] [aria-pressed=true]`))
      change = count.to_int() else panic("the hint has no number")
      tab.click(
        "Line {letter}, bucket {if verb == "Pour" { full - change + 1 } else { full + change }}"
      )
    }
    else => panic("the hint has another form")
  }
}

test "doing just what the hints say finishes a large town at par, and each counts what's left" {
  set_time_limit(120s)
  tab = open_town(19)
  tab.set_frame_rate(4)
  while not tab.is_disabled("Hint") {
    tab.click("Hint")
    left = 13 - (tally(tab)[1].to_int() else panic("the tally has no number"))
    count = match left {
      13 => "13 releases"
      1 => "1 more release, for 13 in all"
      else => "{left} more releases, for 13 in all"
    }

    expect guide(tab).ends_with(" You can finish in {count}.")
    obey(tab, guide(tab))
  }

  expect tally(tab) == ["9/9", "13", "13"]
}

test "doing just what the hints say finishes the last town, which has no town after it" {
  set_time_limit(120s)
  tab = open_town(999)
  tab.set_frame_rate(4)
  while not tab.is_disabled("Hint") {
    tab.click("Hint")
    obey(tab, guide(tab))
  }

  expect tab.texts(css(".finish p")) == ["That took 10 releases, and it can't be done in fewer."]
  expect tab.texts(css(".finish a, .finish button")) == ["Play again"]
}
