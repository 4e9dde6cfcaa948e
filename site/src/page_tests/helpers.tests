// The sentences, steps and questions that the page's tests share.
//
// Most of them play town 1, which has six buckets at the Gardens. Two riders at the Market and one
// at the Quay are going there, and one is going from the Market down to the Quay. Line A is the
// upper line.
import json
import test_tabs { BrowserTab, css, open_blank_tab, wait }
import ../coast/logbook { Logbook }

pub const goal = "Get each rider to the terrace whose number they wear."
pub const dead_end_warning = "Not everyone can get home from here."
pub const damage_notice = "Some saved progress couldn't be read."
pub const failed_save_notice = "Your changes couldn't be saved on this device."

// The sound is off, since the quick simulated browser has no audio. `saved` is what the browser
// holds beforehand, and a phone has a touch screen of 390 by 700.
pub fn open_town(
  number: Int,
  browser: Str = "tab",
  saved: Str? = none,
  is_phone: Bool = false,
) -> BrowserTab {
  tab = open_blank_tab(browser: browser)
  if is_phone {
    tab.add_touch_screen()
    tab.resize(390, 700)
  }

  tab.store(:local, "water-trams-muted", "true")
  if saved is some(text) { tab.store(:local, "water-trams", text) }
  tab.visit("/?town={number}")
  tab.set_frame_rate(if is_phone { 2 } else { 20 })
  wait(100ms)
  tab
}

// The keys have spaces between them. No time passes, so the picture falls behind.
pub fn press_keys(tab: BrowserTab, keys: Str) {
  for key in keys.words() { tab.press(key) }
}

// Brings up a line's card, if the window shows only one.
pub fn choose_line(tab: BrowserTab, letter: Str) {
  if tab.count(css(".chooser")) > 0 { tab.click(css("[role=tab]", showing: letter)) }
}

// Fills a line's empty car, releases it, and lets the ride play out.
pub fn send(tab: BrowserTab, letter: Str, buckets: Int) {
  choose_line(tab, letter)
  if buckets > 0 { tab.click("Line {letter}, bucket {buckets}") }
  tab.click("Release line {letter}")
  wait(4s)
}

// Plays town 1 from its start, on par or one over. A hurried game is played by the keys, and ends
// before the picture has shown any of it.
pub fn finish_first_town(tab: BrowserTab, is_one_over: Bool = false, is_hurried: Bool = false) {
  var turns: List<(Text, Int)> = [("A", 3), ("B", 1), ("A", 2)]
  if is_one_over { turns.insert(1, ("A", 1)) }
  for (letter, buckets) in turns {
    if is_hurried {
      key = letter.lower_ascii()
      press_keys(tab, "{key} ".repeat(buckets) + "shift+{key}")
    } else {
      send(tab, letter, buckets)
    }
  }
}

// Plays town 1 from its start. That leaves one bucket at the top, and the last rider needs two.
pub fn reach_dead_end(tab: BrowserTab) {
  for buckets in [3, 2] { send(tab, "A", buckets) }
}

pub fn town_name(tab: BrowserTab) -> Text {
  wait(100ms)
  tab.texts(css(".tally h2")).join("")
}

pub fn choose_town(tab: BrowserTab, number: Int) {
  tab.click("Towns")
  tab.click(css("#town-{number}"))
  wait(100ms)
}

// The total that the chart shows.
pub fn stars(tab: BrowserTab) -> Text {
  tab.click("Towns")
  total = tab.texts(css(".chart header .muted")).join("")
  tab.click("Close")
  total
}

pub fn reload(tab: BrowserTab) {
  tab.reload()
  wait(100ms)
}

pub fn stored(tab: BrowserTab) -> Logbook {
  text = tab.stored(:local, "water-trams") else panic("nothing was saved")
  json.try_decode<Logbook>(text) else panic("what was saved is damaged")
}

pub fn guide(tab: BrowserTab) -> Text { tab.texts(css("#guide")).join("") }

// The sentences of the preview that's open, if any is.
pub fn preview(tab: BrowserTab) -> List<Text> { tab.texts(css(".preview p, .preview li")) }

// The riders at home, the releases and the par.
pub fn tally(tab: BrowserTab) -> List<Text> { tab.texts(css(".tally dd")) }

// The buckets in cisterns, in cars and in the sea.
pub fn ledger(tab: BrowserTab) -> List<Text> { tab.texts(css(".share b")) }

// The cisterns in the picture, from the bottom up.
pub fn gauges(tab: BrowserTab) -> List<Text> { tab.texts(css(".gauge")) }

// All the numbers that a move can change.
pub fn figures(tab: BrowserTab) -> List<Text> {
  tally(tab) + ledger(tab) + tab.texts(css(".weight"))
}
