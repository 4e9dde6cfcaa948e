// Fitting windows of every shape.
import test_tabs { BrowserTab, css, wait }
import ../helpers { guide, open_town, send }

with test_tabs

test "a large town fits a phone, and a hint brings its line's card into view" {
  set_time_limit(120s)
  tab = open_town(19)
  tab.resize(360, 740)
  expect not tab.overflows_horizontally(css("html"))
    and not tab.overflows_horizontally(css("aside"))
  tab.scroll_by(css("aside"), 0.0, 2000.0)
  tab.click("Hint")
  wait(1s)
  (card, panel) = (tab.bounding_box(css(".hinted")), tab.bounding_box(css("aside")))
  expect panel.y <= card.y and card.y + card.height <= 740.0
}

test "Hint isn't hidden under the cards on a phone that's held sideways" {
  set_time_limit(120s)
  tab = open_town(1)
  tab.resize(568, 320)
  expect not tab.bounding_box("Hint").overlaps(tab.bounding_box(css("aside")))
  tab.click("Hint")
  expect guide(tab).starts_with("Add 3 buckets to line A.")
}

// What's wrong with the layout, if anything.
fn layout_fault(tab: BrowserTab) -> Text? {
  for part in ["html", "header", "footer", ".tools", ".tools button", "aside", "fieldset"] {
    if tab.overflows_horizontally(css(part)) { return "{part} overflows" }
  }

  for part in [".stage", "aside"] {
    box = tab.bounding_box(css(part))
    if box.width < 200.0 or box.height < 100.0 { return "{part} is too small to use" }
  }

  if tab.bounding_box(css("#guide")).width < 200.0 { return "the guide's words are squeezed" }
  none
}

// The smallest is a desktop's window at a zoom of 400%.
test "everything fits a window of any shape" {
  set_time_limit(120s)
  tab = open_town(19)
  tab.set_frame_rate(1)

  // A dead end has a long sentence, and Rewind is wider than Hint.
  for letter in ["A", "A", "A", "D", "D"] { send(tab, letter, 3) }
  expect tab.is_visible("Rewind")

  height = each(256, 320, 390, 650, 1000)
  for width in [320, 360, 480, 540, 568, 640, 667, 720, 844, 900, 901, 1024, 1280] {
    tab.resize(width, height)
    expect (width, layout_fault(tab)) == (width, none)
  }
}
