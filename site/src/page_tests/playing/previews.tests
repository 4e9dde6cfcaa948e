// Looking ahead.
import test_tabs { BrowserTab, css, wait }
import ../helpers {
  choose_town, figures, finish_first_town, guide, ledger, open_town, press_keys, preview,
  reach_dead_end, send, tally,
}

with test_tabs

test "a preview changes nothing, follows the pouring, and closes at the release" {
  tab = open_town(1)
  before = (figures(tab), tab.stored(:local, "water-trams"))
  tab.click("Preview line A")
  rest: List<Text> = ["2 riders for the Gardens get home.", "Line A's need goes from 3 to 1."]
  expect preview(tab)
    == ["Add 3 buckets. It sends 3 to the Market cistern, and none to the sea."] + rest
  expect tally(tab)[1] == "0" and ledger(tab)[0] == "6" and tab.is_disabled("Undo")
  expect (figures(tab), tab.stored(:local, "water-trams")) == before

  tab.click("Line A, bucket 4")
  expect preview(tab)
    == ["Add no buckets. It sends 4 to the Market cistern, and none to the sea."] + rest
  tab.click("Release line A")
  expect preview(tab) == []
}

test "a preview tells of each rider and each need, and gives way to another, but hides a dead end" {
  set_time_limit(120s)
  tab = open_town(42)
  lesson = guide(tab)
  tab.click("Preview line F")
  expect preview(tab) == [
    "Add 3 buckets. It sends 3 to the sea.",
    "A rider for the Chapel boards line D.",
    "A rider for the Summit boards line D.",
    "A porter for the Summit boards line F.",
    "A rider for the Summit boards line F.",
    "Line D's need goes from 1 to 3.",
    "Line F's need goes from 3 to 4.",
  ]

  tab.click("Preview line B")
  expect preview(tab) == [
    "Add no buckets. It sends none to the Gardens cistern, and none to the sea.",
    "2 riders for the Market board line E.",
    "A rider for the Summit gets home.",
    "Line B's need goes from 0 to 1.",
  ]

  expect tab.name_of(css("[aria-expanded=true]")) == "Preview line B"
  expect guide(tab) == lesson and not tab.is_visible("Rewind")
}

test "a preview warns of a need that's more than the tank, and later gives that as its reason" {
  set_time_limit(120s)
  tab = open_town(325)
  tab.click("Preview line E")
  expect preview(tab) == [
    "Add 3 buckets. It sends 3 to the sea.",
    "A rider for the Summit boards line B.",
    "A rider for the Summit is first in the Gardens queue.",
    "Line B's need goes from 3 to 4. Its tank holds only 3!",
    "Line E's need goes from 3 to 1.",
  ]

  send(tab, "E", 3)
  tab.click("Preview line B")
  expect preview(tab) == ["Line B needs 4 buckets, and its tank holds 3."]
}

test "a preview gives each rider's place in a queue, in the riders' order" {
  set_time_limit(120s)
  tab = open_town(20)
  tab.click("Preview line E")
  expect preview(tab) == [
    "Add 1 bucket. It sends 1 to the sea.",
    "A rider for the Summit is first in the Gardens queue.",
    "2 riders for the Quay get home.",
    "A rider for the Chapel is second in the Gardens queue.",
  ]
}

test "a preview follows the pouring on other lines, and doesn't borrow parked water" {
  set_time_limit(120s)
  tab = open_town(42)
  tab.click("Preview line C")
  expect preview(tab)[0] == "Add 2 buckets. It sends none to the Gardens cistern, and 2 to the sea."
  tab.click("Line E, bucket 1")
  expect preview(tab)[0] == "Add 2 buckets. It sends 1 to the Gardens cistern, and 1 to the sea."
  tab.click("Line D, bucket 3")
  expect preview(tab) == ["Line C needs 2 more, and the Chapel cistern has 1."]
  tab.click("Preview line A")
  expect preview(tab)
    == ["Add 1 bucket. It sends 1 to the Chapel cistern, and none to the sea.", "Nobody moves."]
}

test "previewing by the keys leaves a hint to be read, and Start over to be taken back" {
  tab = open_town(1)
  send(tab, "A", 3)
  for control in ["Start over", "Hint"] { tab.click(control) }
  press_keys(tab, "v b")
  expect preview(tab) == ["Line B needs 1 more, and the Market cistern has 0."]
  expect ledger(tab) == ["6", "0", "0"]
  expect guide(tab) == "Add 3 buckets to line A. You can finish in 3 releases."
  tab.click("Undo")
  expect preview(tab) == [] and tally(tab) == ["2/4", "1", "3"]
}

type Closer = second_press | escape | release | undo | start_over | rewind | leaving | another_tab

test "a preview works in a dead end, and closes in each of the ways that it should" {
  set_time_limit(120s)
  tab = open_town(1)
  tab.set_frame_rate(4)
  reach_dead_end(tab)
  for control in ["Line A, bucket 1", "Preview line B"] { tab.click(control) }
  expect preview(tab)[0] == "Add 1 bucket. It sends 1 to the sea."
  match Closer.all[each(0..Closer.all.size)] {
    :second_press => tab.click("Preview line B")
    :escape => tab.press("escape")
    :release => tab.click("Release line A")
    :undo => tab.click("Undo")
    :start_over => tab.click("Start over")
    :rewind => tab.click("Rewind")
    :leaving => for town in [2, 1] { choose_town(tab, town) }
    :another_tab => open_town(1).click("Line B, bucket 1")
  }

  expect preview(tab) == [] and tab.attribute("Preview line B", "aria-expanded") == "false"
}

test "a preview outlasts refused moves, the help being closed, and play in another town" {
  (tab, elsewhere) = (open_town(1), open_town(2))
  tab.click("Preview line A")
  shown = preview(tab)
  for control in ["Release line A", "Line B, bucket 1", "How to play"] { tab.click(control) }
  expect tab.has_text(css(".help"), "Preview looks one release ahead.")
  expect tab.has_text(css(".help .shortcuts"), "Preview line A")
  tab.press("escape")
  elsewhere.click("Line A, bucket 1")
  expect shown.size == 3 and preview(tab) == shown
}

test "there's nothing to preview once everyone is home" {
  tab = open_town(1)
  finish_first_town(tab, is_hurried: true)
  press_keys(tab, "v a")
  expect preview(tab) == []
}

// Where each match stands in the picture, and what's written on it.
fn standing(tab: BrowserTab, selector: Str) -> List<(Text, Text)> {
  words = tab.texts(css(selector))
  List.filled_by(words.size, i => {
    place = tab.attribute(css(":nth-child({i + 1} of {selector})"), "transform")
    (place else panic("it has no place"), words[i])
  })
}

test "the picture marks just where each rider then ends up" {
  set_time_limit(120s)
  (number, letter, count) = each((1, "A", 2), (42, "F", 4), (325, "E", 2))
  tab = open_town(number)
  tab.set_frame_rate(4)
  before = standing(tab, ".rider")
  tab.click("Preview line {letter}")
  marks = standing(tab, ".ghost-rider")
  expect marks.size == count and standing(tab, ".rider") == before

  send(tab, letter, 3)
  after = standing(tab, ".rider")
  expect marks.all(mark => after.has(mark)) and tab.count(css(".ghosts")) == 0
}

test "the picture marks the water for the cistern and the sea, and nothing if the line can't go" {
  set_time_limit(120s)
  tab = open_town(42)
  tab.click("Preview line C")
  expect tab.texts(css(".to-cistern")) == [] and tab.texts(css(".to-sea")) == ["+2"]
  tab.click("Line E, bucket 1")
  expect tab.texts(css(".to-cistern")) == ["+1"] and tab.texts(css(".to-sea")) == ["+1"]

  // The Gardens' floor is at y = 450, and its cistern would go from two buckets to four.
  tab.click("Line E, bucket 3")
  expect tab.texts(css(".to-cistern")) == ["+2"] and tab.texts(css(".to-sea")) == []
  expect tab.attribute(css(".to-cistern"), "transform") == "translate(120.0 450.0)"
  expect tab.count(css(".to-cistern rect[y='-44'][height='22']")) == 1
  tab.click("Line D, bucket 3")
  expect tab.count(css(".ghosts")) == 0
}

test "in a window of any shape, a preview covers neither a long hint nor the town" {
  set_time_limit(120s)
  tab = open_town(3)
  tab.set_frame_rate(2)
  send(tab, "A", 2)
  for control in ["Line A, bucket 1", "Hint", "Preview line A"] { tab.click(control) }
  for (width, height) in [(320, 568), (568, 320), (901, 320), (1280, 800)] {
    tab.resize(width, height)
    box = tab.bounding_box(css(".preview"))
    others = tab.bounding_boxes(css("#guide, .cistern, fieldset"))
    expect (width, others.count(other => other.overlaps(box))) == (width, 0)
    expect not tab.overflows_horizontally(css(".preview"))
  }
}

test "a mark for water is in the picture, and covers no rider or warning sign" {
  set_time_limit(120s)
  (number, keys, letter) =
    each((1, "", "A"), (7, "a a a shift+a", "B"), (42, "e", "C"), (42, "c", "A"))

  tab = open_town(number)
  tab.set_frame_rate(2)
  press_keys(tab, keys)
  wait(6s)
  for key in ["v", letter.lower_ascii()] { tab.press(key) }
  for (width, height) in [(1280, 800), (390, 700)] {
    tab.resize(width, height)
    expect tab.count(css(".to-cistern .pin")) == 1
    others = tab.bounding_boxes(css(".rider, .ghost-rider, .warning-sign, .preview"))
    for mark in tab.bounding_boxes(css(".to-cistern > *, .to-sea")) {
      expect mark.x >= 0.0 and others.count(other => other.overlaps(mark)) == 0
    }
  }
}
