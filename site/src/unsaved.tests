// What the page says of work that it couldn't save.
import test_tabs { BrowserTab, css, open_tab, wait }
import ./playing { make_par, open_town, reload, send, stars, tally }

with test_tabs

const notice = "Your changes couldn't be saved on this device."
const warning = "These stars couldn't be saved on this device."

test "a finish that couldn't be saved says so in view, though the notice was dismissed" {
  set_time_limit(120s)
  (width, height) = each((1280, 800), (390, 700))
  tab = open_town(1)
  tab.set_frame_rate(2)
  tab.resize(width, height)
  tab.set_storage_full(true)
  send(tab, "A", 3)
  tab.click("Dismiss")
  send(tab, "B", 1)
  send(tab, "A", 2)
  expect tab.count(css(".finish .earned")) == 3 and tab.is_visible(warning)
  controls = tab.bounding_box(css("aside"))
  for part in [css(".tally"), css(".finish .stars"), warning, "Play again"] {
    box = tab.bounding_box(part)
    expect controls.y <= box.y and box.y + box.height <= F64(height)
  }

  tab.set_storage_full(false)
  for control in ["Play again", "Line A, bucket 1"] { tab.click(control) }
  expect not tab.screen().contains("couldn't be saved")
  reload(tab)
  expect stars(tab) == "3 stars"
}

test "a finish that was saved has no warning" {
  tab = open_town(1)
  make_par(tab)
  expect tab.count(css(".finish .earned")) == 3 and not tab.screen().contains("couldn't be saved")
}

test "the notice that Sound couldn't be saved goes with the first move that is" {
  tab = open_tab("/?town=1")
  tab.set_frame_rate(2)
  wait(100ms)
  tab.set_storage_full(true)
  tab.click("Sound")
  expect tab.is_visible(notice)
  tab.set_storage_full(false)
  send(tab, "A", 3)
  expect not tab.is_visible(notice)
  reload(tab)
  expect tally(tab) == ["2/4", "1", "3"] and tab.attribute("Sound", "aria-pressed") == "false"
}
