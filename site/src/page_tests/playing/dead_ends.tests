// Naming and marking what's to blame for a dead end.
import test_tabs { css, wait }
import ../helpers { dead_end_warning, guide, open_town, reload, send }

with test_tabs

const any_mark = ".culprit, .warning-sign, .warning-badge"

test "the cistern that will run short is named, and it alone is marked, until Rewind" {
  set_time_limit(120s)
  (number, letter, buckets, name, terrace) =
    each((7, "A", 3, "Market", 1), (16, "C", 2, "Chapel", 3), (375, "A", 0, "Summit", 4))
  tab = open_town(number)
  tab.set_frame_rate(4)
  send(tab, letter, buckets)
  expect guide(tab) == "{dead_end_warning} The {name} will run short of water."
  expect tab.count(css("#terrace-{terrace} .cistern.culprit .warning-sign")) == 1
  expect tab.count(css(any_mark)) == 2
  tab.click("Rewind")
  expect tab.count(css(any_mark)) == 0
}

test "the fewest lines that need larger tanks are named, and marked in the picture and on their cards" {
  set_time_limit(120s)
  (number, letter, buckets, culprits, sentence) = each(
    (42, "B", 0, "B", "Line B will get a load that its tank can't lift."),
    (522, "B", 0, "B", "Line B will get a load that its tank can't lift."),
    (305, "E", 1, "BE", "Lines B and E will get loads that their tanks can't lift."),
  )

  tab = open_town(number)
  tab.set_frame_rate(4)
  send(tab, letter, buckets)
  expect guide(tab) == "{dead_end_warning} {sentence}"
  expect tab.texts(css(".culprit:has(> .warning-sign) .wheel")).join("") == culprits
  expect tab.texts(css("fieldset:has(.warning-badge) .letter")).join("") == culprits
  expect tab.count(css(".cistern.culprit")) == 0
  tab.click("Undo")
  expect tab.count(css(any_mark)) == 0
}

test "the culprit outlasts pouring and a reload, and follows further releases" {
  set_time_limit(120s)
  tab = open_town(7)
  tab.set_frame_rate(4)
  send(tab, "A", 3)
  tab.click("Line A, bucket 1")
  expect guide(tab) == "{dead_end_warning} The Market will run short of water."
  reload(tab)
  expect guide(tab) == "{dead_end_warning} The Market will run short of water."
  send(tab, "A", 3)
  expect guide(tab) == "{dead_end_warning} The Chapel will run short of water."
  tab.click("Undo")
  wait(100ms)
  expect guide(tab) == "{dead_end_warning} The Market will run short of water."
}
