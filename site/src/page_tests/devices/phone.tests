// Playing at 390 by 700, where one card shows at a time.
import test_tabs { BrowserTab, css }
import ../helpers {
  choose_line, choose_town, guide, open_town, press_keys, preview, reach_dead_end, send, tally,
}

with test_tabs

// A click scrolls to its target if it has to, which would take the tally out of view.
fn part_out_of_view(tab: BrowserTab) -> Text? {
  controls = tab.bounding_box(css("aside"))
  if tab.bounding_box(css(".tally")).y < controls.y { return ".tally" }
  for part in [
    "header", ".stage", "#guide", ".tools", ".chooser", "fieldset", ".preview", ".queue",
  ] {
    if tab.count(css(part)) == 0 { continue }
    box = tab.bounding_boxes(css(part))[0]
    if box.y < 0.0 or box.y + box.height > 700.0 { return part }
    if part != ".stage" and tab.overflows_horizontally(css(part)) { return part }
  }

  none
}

fn card(tab: BrowserTab) -> Text { tab.texts(css("fieldset .letter")).join("") }

test "two lines are previewed and played without scrolling, and the card stays where it is" {
  set_time_limit(120s)
  tab = open_town(42, is_phone: true)
  choose_line(tab, "F")
  expect tab.texts(css(".supplies span"))
    == ["Market cistern: 4 of 5", "Free seats: 2 above, 0 below"]
  place = tab.bounding_box(css("fieldset"))
  for letter in ["F", "D"] {
    choose_line(tab, letter)
    for control in ["Preview line {letter}", "Line {letter}, bucket 3", "Release line {letter}"] {
      tab.tap(control)
      expect part_out_of_view(tab) is none and tab.bounding_box(css("fieldset")) == place
      expect preview(tab).is_empty() == control.starts_with("Release")
    }
  }

  expect tally(tab)[1] == "2"
}

test "a release is called back without scrolling, and that brings up its line" {
  set_time_limit(120s)
  tab = open_town(42, is_phone: true)
  send(tab, "F", 3)
  choose_line(tab, "A")
  for control in ["Call back", "Preview line F"] {
    tab.tap(control)
    expect card(tab) == "F" and part_out_of_view(tab) is none
  }

  expect tally(tab)[1] == "0" and preview(tab)[0] == "Add no buckets. It sends 3 to the sea."
}

test "each line's card and preview fit with the picture, a hint and the first queue" {
  set_time_limit(120s)
  tab = open_town(each(42, 220), is_phone: true)
  tab.tap("Hint")
  for letter in ["A", "B", "C", "D", "E", "F"] {
    choose_line(tab, letter)
    tab.tap("Preview line {letter}")
    expect card(tab) == letter and part_out_of_view(tab) is none
    expect guide(tab).contains("You can finish") and tab.count(css(".queue")) > 0
  }
}

test "a hint brings up its line, each time that it's asked for, and when it moves on" {
  set_time_limit(120s)
  tab = open_town(3, is_phone: true)
  send(tab, "A", 2)
  tab.tap("Line A, bucket 1")
  for _ in 0..2 {
    choose_line(tab, "A")
    expect card(tab) == "A"
    tab.tap("Hint")
    expect card(tab) == "B" and guide(tab).starts_with("Park 1 bucket in line B")
  }

  tab.tap("Line B, bucket 1")
  expect card(tab) == "A" and guide(tab).starts_with("Release line A.")
}

test "the keys and the picture bring up their line, and a preview outlasts choosing another" {
  set_time_limit(120s)
  tab = open_town(4, is_phone: true)
  press_keys(tab, "v b")
  expect card(tab) == "B"
  choose_line(tab, "A")
  expect card(tab) == "A" and tab.is_visible("Preview of line B")
  tab.press("b")
  expect card(tab) == "B"
  tab.click(css("#line-2 .car.upper"))
  expect card(tab) == "C"

  // Town 1 has no line C.
  choose_town(tab, 1)
  expect card(tab) == "A"
  tab.resize(1280, 800)
  expect card(tab) == "AB"
}

test "a culprit's tab is marked, since its card may be hidden" {
  set_time_limit(120s)
  tab = open_town(305, is_phone: true)
  send(tab, "E", 1)
  expect tab.texts(css("[role=tab]:has(.warning-badge)")) == ["B", "E"]
  expect part_out_of_view(tab) is none
}

test "the four tools fit a touch screen of any size, with Rewind among them" {
  set_time_limit(120s)
  tab = open_town(1, is_phone: true)
  reach_dead_end(tab)
  expect tab.is_visible("Rewind")
  for (width, height) in [(320, 568), (375, 667), (430, 932), (560, 320), (840, 390), (1024, 768)] {
    tab.resize(width, height)
    expect (width, tab.overflows_horizontally(css(".tools, .tools button"))) == (width, false)
  }
}
