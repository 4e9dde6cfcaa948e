// Town 1 has six buckets at the Gardens. Two riders at the Market and one at the Quay are going
// there, and one is going from the Market down to the Quay. Line A is the upper line.
import test_tabs { BrowserTab, css, open_tab, wait }
import ../helpers { dead_end_warning, gauges, guide, ledger, open_town, press_keys, send, tally }

with test_tabs

test "the first town has three terraces, and water only at the top" {
  tab = open_tab("/")
  wait(1s)
  expect tab.texts(css(".sign .name")) == ["Quay", "Market", "Gardens"]
  expect gauges(tab) == ["0/4", "6/8"]
  expect tab.texts(css(".wheel")) == ["A", "B"] and tab.count(css(".car")) == 4
  expect tab.texts(css(".rider")) == ["3", "1", "3", "3"]
  expect tab.texts(css(".weight")) == ["0", "2", "1", "1"]
  expect tab.texts(css("#card-1 .passenger")) == ["1", "3"]
  expect tab.texts(css(".release small")) == ["needs 3 more", "needs 1 more"]
}

test "the first town, played to the end, with every figure read back" {
  tab = open_town(1)
  tab.click("Line A, bucket 3")
  expect ledger(tab) == ["3", "3", "0"] and tab.texts(css("#forecast-0")) == ["ready"]

  send(tab, "A", 0)
  expect gauges(tab) == ["3/4", "3/8"] and tally(tab) == ["2/4", "1", "3"]
  expect guide(tab).ends_with("Use it again, to drive line B.")

  tab.click("Line B, bucket 1")
  expect tab.texts(css("#forecast-1")) == ["1 to the sea"]
  send(tab, "B", 0)
  expect ledger(tab) == ["5", "0", "1"] and tally(tab) == ["3/4", "2", "3"]
  expect tab.texts(css("#card-0 .lower .passenger")) == ["3"]

  tab.click("Line A, bucket 2")
  tab.click("Release line A")
  expect tab.is_disabled("Release line A") and tab.is_disabled("Line B, bucket 1")
  wait(4s)
  tab.click(css("#line-0 .car.upper"))
  expect gauges(tab) == ["4/4", "1/8"] and tally(tab) == ["4/4", "3", "3"]
  expect ledger(tab) == ["5", "0", "1"]
}

test "a level pair stays where it is, and the page says why" {
  tab = open_town(1)
  send(tab, "A", 2)
  expect guide(tab)
    == "Line A won't move. Its upper car weighs 2, and has to weigh more than the lower car's 2."
  expect tally(tab) == ["0/4", "0", "3"] and ledger(tab) == ["4", "2", "0"]
  tab.click("Line A, bucket 3")
  expect not guide(tab).contains("won't move")
}

test "a dry cistern fills nothing, and a low one gives what it has" {
  tab = open_town(1)
  tab.click("Line B, bucket 1")
  expect guide(tab) == "The Market cistern is dry." and ledger(tab) == ["6", "0", "0"]
  send(tab, "A", 3)
  expect tab.count(css("#card-0 .bucket.dry")) == 1
  tab.click("Line A, bucket 4")
  expect guide(tab) == "The Gardens cistern is dry." and ledger(tab) == ["3", "3", "0"]
}

test "pressing a full bucket pours it back, with those after it" {
  tab = open_town(1)
  tab.click("Line A, bucket 4")
  tab.click("Line A, bucket 2")
  expect ledger(tab) == ["5", "1", "0"]
  expect tab.count(css(".bucket[aria-pressed=true]")) == 1
}

test "nothing is poured back from an empty tank or into a full cistern, and the page says why" {
  tab = open_town(1)
  press_keys(tab, "p a")
  expect guide(tab) == "Line A's tank is empty."
  send(tab, "A", 3)
  tab.click("Line B, bucket 1")
  send(tab, "A", 2)
  press_keys(tab, "p b")
  expect guide(tab) == "The Market cistern has no room to take that water back."
  expect tab.count(css("#card-1 [aria-pressed=true]")) == 1 and gauges(tab)[0] == "4/4"
}

test "in the picture, the upper car takes a bucket and the wheel releases the pair" {
  tab = open_town(1)
  tab.click(css("#line-0 .car:not(.upper)"))
  expect ledger(tab) == ["6", "0", "0"]
  for _ in 0..5 { tab.click(css("#line-0 .car.upper")) }
  expect guide(tab) == "Line A's tank holds only 4 buckets."
  tab.click(css("#line-0 .wheel"))
  wait(4s)
  expect gauges(tab) == ["4/4", "2/8"]
}

test "the water leaves the car only once it's down, and a light comes on as a rider gets home" {
  tab = open_town(1)
  tab.click("Line A, bucket 3")
  wait(2s)
  tab.click("Release line A")
  wait(1s)
  expect gauges(tab) == ["0/4", "3/8"] and tab.count(css(".stream")) == 0
  wait(1s)
  expect tab.count(css(".stream")) == 1 and tab.count(css(".house.lit")) == 0
  wait(1s)
  expect gauges(tab) == ["3/4", "3/8"] and tab.count(css(".stream")) == 0
  expect tab.count(css(".house.lit")) == 2 and tab.count(css("#terrace-2 .house.lit")) == 2
}

test "a pair that's rolling ignores a second release, but other moves needn't wait" {
  tab = open_town(1)
  tab.click("Line A, bucket 3")
  tab.double_click("Release line A")
  expect not guide(tab).contains("won't move") and tab.texts(css("#forecast-0")) == ["rolling…"]
  tab.click("Line B, bucket 1")
  tab.click("Release line B")
  expect tally(tab) == ["0/4", "2", "3"]
  wait(6s)
  expect gauges(tab) == ["2/4", "3/8"] and tally(tab) == ["3/4", "2", "3"]
}

test "a pair that's been filled again can be released before the picture has caught up" {
  tab = open_town(1)
  press_keys(tab, "a a a shift+a a")
  offered = tab.texts(css("#forecast-0"))
  tab.press("shift+a")
  expect tally(tab) == ["0/4", "2", "3"] and offered == ["ready"]
  wait(6s)
  expect gauges(tab) == ["4/4", "2/8"] and tally(tab) == ["2/4", "2", "3"]
}

test "someone who prefers less motion sees the result at once" {
  tab = open_town(1)
  tab.set_reduced_motion(true)
  tab.click("Line A, bucket 3")
  tab.click("Release line A")
  expect gauges(tab) == ["3/4", "3/8"]
}

test "Undo takes back the pouring, then the turn before, even in the middle of a ride" {
  tab = open_town(1)
  expect tab.is_disabled("Undo") and tab.is_disabled("Start over")
  tab.click("Line A, bucket 3")
  tab.click("Release line A")
  tab.click("Line B, bucket 2")
  tab.click("Undo")
  expect gauges(tab) == ["3/4", "3/8"] and tally(tab) == ["2/4", "1", "3"]
  tab.click("Undo")
  wait(1s)
  expect gauges(tab) == ["0/4", "6/8"] and tally(tab) == ["0/4", "0", "3"]
}

test "Start over goes back to the beginning" {
  tab = open_town(1)
  send(tab, "A", 3)
  send(tab, "B", 1)
  tab.click("Start over")
  expect ledger(tab) == ["6", "0", "0"] and tally(tab) == ["0/4", "0", "3"]
}

test "a dead end is announced, and Rewind goes back to just before the mistake" {
  tab = open_town(1)
  send(tab, "A", 3)
  send(tab, "A", 2)  // This leaves one bucket at the top, and the last rider needs two.
  send(tab, "B", 1)
  expect guide(tab) == "{dead_end_warning} The Gardens will run short of water."
  tab.click("Rewind")
  expect gauges(tab) == ["3/4", "3/8"] and tally(tab) == ["2/4", "1", "3"]
}

test "a hint follows the player through one release, and counts what's been wasted" {
  tab = open_town(1)
  tab.click("Hint")
  expect guide(tab) == "Add 3 buckets to line A. You can finish in 3 releases."
  expect tab.texts(css(".hinted .letter")) == ["A"]
  tab.click("Line A, bucket 4")
  expect guide(tab).starts_with("Pour 1 bucket from line A back into the Gardens cistern.")
  tab.click("Line A, bucket 4")
  expect guide(tab).starts_with("Release line A.")
  send(tab, "A", 0)
  expect tab.count(css(".hinted")) == 0

  send(tab, "A", 1)
  tab.click("Hint")
  expect guide(tab) == "Add 1 bucket to line B. You can finish in 2 more releases, for 4 in all."
}

test "once a release has been made, a hint tells those to come from the total" {
  tab = open_town(1)
  send(tab, "A", 3)
  tab.click("Hint")
  expect guide(tab).ends_with("You can finish in 2 more releases, for 3 in all.")
  send(tab, "B", 1)
  tab.click("Hint")
  expect guide(tab) == "Add 2 buckets to line A. You can finish in 1 more release, for 3 in all."
}

test "Undo puts a hint away" {
  tab = open_town(1)
  tab.click("Line A, bucket 1")
  tab.click("Hint")
  expect tab.count(css(".hinted")) == 1
  tab.click("Undo")
  expect tab.count(css(".hinted")) == 0
}

test "a hint says when to park water" {
  tab = open_town(3)
  send(tab, "A", 2)
  tab.click("Line A, bucket 1")  // Line B needs three buckets, and its cistern is full with two.
  expect tab.texts(css("#forecast-0")) == ["1 to the sea"]
  tab.click("Hint")
  expect guide(tab).starts_with("Park 1 bucket in line B, to make room in the Market cistern.")
  tab.click("Line B, bucket 1")
  expect tab.texts(css("#forecast-0")) == ["ready"]
}

test "doing just what the hints say finishes a large town at par, and each counts what's left" {
  set_time_limit(120s)
  tab = open_town(19)
  tab.set_frame_rate(4)
  while not tab.is_disabled("Hint") {
    tab.click("Hint")
    left = 13 - (tally(tab)[1].to_int() else panic("the tally has no number"))
    count = match left {
      13 => "13 releases"
      1 => "1 more release, for 13 in all"
      else => "{left} more releases, for 13 in all"
    }

    expect guide(tab).ends_with(" You can finish in {count}.")
    obey(tab, guide(tab))
  }

  expect tally(tab) == ["9/9", "13", "13"]
}

test "doing just what the hints say finishes the last town, which has no town after it" {
  set_time_limit(120s)
  tab = open_town(999)
  tab.set_frame_rate(4)
  while not tab.is_disabled("Hint") {
    tab.click("Hint")
    obey(tab, guide(tab))
  }

  expect tab.texts(css(".finish p")) == ["That took 10 releases, and it can't be done in fewer."]
  expect tab.texts(css(".finish a, .finish button")) == ["Play again"]
}

fn obey(tab: BrowserTab, hint: Str) {
  match hint.replace(".", "").replace(",", "").split(' ').list() {
    ["Release", "line", letter, ..] => send(tab, letter, 0)
    [verb, count, _, _, "line", letter, ..] => {
      full = tab.count(css(`[aria-label="Line ` + letter + `"] [aria-pressed=true]`))
      change = count.to_int() else panic("the hint has no number")
      tab.click(
        "Line {letter}, bucket {if verb == "Pour" { full - change + 1 } else { full + change }}"
      )
    }
    else => panic("the hint has another form")
  }
}

fn place_of(tab: BrowserTab, selector: Str) -> Text? { tab.attribute(css(selector), "transform") }

// The Gardens are at y = 150 and the Market at 300. Line A's tank is 46 wide, and holds four
// buckets.
test "the picture shows the water in the upper car, and the cars changing ends" {
  tab = open_town(1)
  tab.click("Line A, bucket 3")
  wait(2s)
  expect tab.attribute(css("#line-0 .car.upper .ballast"), "width") == "34.5"
  expect tab.attribute(css("#line-0 .car:not(.upper) .ballast"), "width") == "0"
  expect tab.attribute(css("#terrace-2 .water"), "height") == "33"
  expect tab.texts(css(".wheel.ready")) == ["A"]
  expect place_of(tab, "#line-0 .car.upper") == "translate(386.0 150.0)"

  send(tab, "A", 0)
  expect place_of(tab, "#line-0 .car:not(.upper)") == "translate(362.0 300.0)"
  expect place_of(tab, "#line-0 .car.upper") == "translate(446.0 150.0)"
  expect tab.count(css(`.rider[opacity="0"]`)) == 2
}

test "a porter weighs two, and takes two cells on the card" {
  tab = open_town(19)
  expect tab.texts(css("#card-2 .weight")) == ["2", "0"]
  expect tab.texts(css("#card-2 .passenger")) == ["3"]
  expect tab.texts(css(".passenger.porter")) == ["3", "5"]
}

test "the count of buckets takes in every line of a large town" {
  tab = open_town(19)
  for letter in ["A", "B", "C", "D", "E", "F"] { tab.click("Line {letter}, bucket 1") }
  expect ledger(tab) == ["8", "6", "0"]
}

test "a card shows its cistern, and each car's free seats, of which a porter takes one" {
  set_time_limit(120s)
  tab = open_town(42)
  expect tab.texts(css("#card-4 .supplies span"))
    == ["Gardens cistern: 5 of 5", "Free seats: 2 above, 3 below"]
  for control in ["Line E, bucket 2", "Release line B"] { tab.click(control) }
  expect tab.texts(css("#card-4 .supplies span"))
    == ["Gardens cistern: 3 of 5", "Free seats: 0 above, 3 below"]
}
