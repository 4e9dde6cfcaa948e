// How the picture plays a move, what waits for it, and what doesn't.
import test_tabs { BrowserTab, css, wait }
import ../helpers {
  dead_end_warning, gauges, guide, open_town, press_keys, preview, reload, send, tally,
}

with test_tabs

test "the water leaves the car only once it's down, and a light comes on as a rider gets home" {
  tab = open_town(1)
  tab.click("Line A, bucket 3")
  wait(2s)
  tab.click("Release line A")
  wait(1s)
  expect gauges(tab) == ["0/4", "3/8"] and tab.count(css(".stream")) == 0
  wait(1s)
  expect tab.count(css(".stream")) == 1 and tab.count(css(".house.lit")) == 0
  wait(1s)
  expect gauges(tab) == ["3/4", "3/8"] and tab.count(css(".stream")) == 0
  expect tab.count(css(".house.lit")) == 2 and tab.count(css("#terrace-2 .house.lit")) == 2
}

test "someone who prefers less motion sees the result at once" {
  tab = open_town(1)
  tab.set_reduced_motion(true)
  tab.click("Line A, bucket 3")
  tab.click("Release line A")
  expect gauges(tab) == ["3/4", "3/8"]
}

fn place_of(tab: BrowserTab, selector: Str) -> Text? { tab.attribute(css(selector), "transform") }

// The Gardens are at y = 150 and the Market at 300. Line A's tank is 46 wide, and holds four
// buckets.
test "the picture shows the water in the upper car, and the cars changing ends" {
  tab = open_town(1)
  tab.click("Line A, bucket 3")
  wait(2s)
  expect tab.attribute(css("#line-0 .car.upper .ballast"), "width") == "34.5"
  expect tab.attribute(css("#line-0 .car:not(.upper) .ballast"), "width") == "0"
  expect tab.attribute(css("#terrace-2 .water"), "height") == "33"
  expect tab.texts(css(".wheel.ready")) == ["A"]
  expect place_of(tab, "#line-0 .car.upper") == "translate(386.0 150.0)"

  send(tab, "A", 0)
  expect place_of(tab, "#line-0 .car:not(.upper)") == "translate(362.0 300.0)"
  expect place_of(tab, "#line-0 .car.upper") == "translate(446.0 150.0)"
  expect tab.count(css(`.rider[opacity="0"]`)) == 2
}

test "the Home count, the warning, its marks and Rewind wait for the ride" {
  set_time_limit(120s)
  tab = open_town(42)
  tab.click("Release line B")
  for _ in 0..3 {
    expect tally(tab) == ["0/9", "1", "11"] and not guide(tab).contains(dead_end_warning)
    expect not tab.is_visible("Rewind") and tab.count(css(".culprit")) == 0
    wait(1s)
  }

  expect tally(tab) == ["1/9", "1", "11"] and guide(tab).starts_with(dead_end_warning)
  expect tab.is_visible("Rewind") and tab.count(css(".culprit")) == 2
}

test "when releases come faster than the picture, each one's news comes as its own ride ends" {
  tab = open_town(1)
  press_keys(tab, "a a a shift+a a a shift+a b shift+b")
  var news = List<(Text, Bool, Bool)>()
  for _ in 0..40 {
    now = (tally(tab)[0], guide(tab).contains(dead_end_warning), tab.is_visible("Rewind"))
    expect now.0 == "{tab.count(css(".house.lit"))}/4"
    if news.last() != now { news.push(now) }
    wait(200ms)
  }

  expect news
    == [("0/4", false, false), ("2/4", false, false), ("2/4", true, true), ("3/4", true, true)]
}

test "cards and previews follow the latest move while the cars roll" {
  tab = open_town(1)
  for control in ["Line A, bucket 3", "Release line A", "Preview line B"] { tab.click(control) }
  expect tally(tab)[0] == "0/4" and tab.texts(css("#card-0 .weight")) == ["0", "0"]
  expect preview(tab)[0] == "Add 1 bucket. It sends 1 to the sea."
  wait(4s)
  expect preview(tab)[0] == "Add 1 bucket. It sends 1 to the sea."
}

test "nobody is said to be home before the last ride ends" {
  tab = open_town(1)
  send(tab, "A", 3)
  send(tab, "B", 1)
  for control in ["Line A, bucket 2", "Release line A"] { tab.click(control) }
  expect tally(tab)[0] == "3/4" and guide(tab) != "Everyone is home."
  wait(4s)
  expect tally(tab)[0] == "4/4" and guide(tab) == "Everyone is home."
}

test "a refusal or a hint during the ride doesn't hide the warning" {
  tab = open_town(1)
  send(tab, "A", 3)
  for key in ["a", "a", "shift+a", each("shift+b", "h")] { tab.press(key) }
  expect not guide(tab).contains(dead_end_warning)
  wait(4s)
  expect guide(tab).starts_with(dead_end_warning)
}

test "a dead end that has no ride to wait for is told at once, and one that's undone never is" {
  (tab, other) = (open_town(1), open_town(1))
  send(tab, "A", 3)
  for control in ["Line A, bucket 2", "Release line A"] { tab.click(control) }
  expect guide(other).starts_with(dead_end_warning)
  is_reloaded = each(true, false)
  if is_reloaded { reload(tab) } else { tab.click("Undo") }
  expect guide(tab).starts_with(dead_end_warning) == is_reloaded
  wait(4s)
  expect guide(tab).starts_with(dead_end_warning) == is_reloaded
}
