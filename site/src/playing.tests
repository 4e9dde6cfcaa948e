// Steps and questions that the page's tests share.
import json
import test_tabs { BrowserTab, css, open_tab, wait }
import ./coast/logbook { Logbook }

// The sound is off, since the quick simulated browser has no audio.
pub fn open_town(number: Int, browser: Str = "tab") -> BrowserTab {
  tab = open_tab("/?town={number}", browser: browser)
  tab.set_frame_rate(20)
  tab.store(:local, "water-trams-muted", "true")
  wait(100ms)
  tab
}

// Brings up a line's card, if the window shows only one.
pub fn choose_line(tab: BrowserTab, letter: Str) {
  if tab.count(css(".chooser")) > 0 { tab.click(css("[role=tab]", showing: letter)) }
}

// Fills a line's empty car, releases it, and lets the ride play out.
pub fn send(tab: BrowserTab, letter: Str, buckets: Int) {
  choose_line(tab, letter)
  if buckets > 0 { tab.click("Line {letter}, bucket {buckets}") }
  tab.click("Release line {letter}")
  wait(4s)
}

// These two finish town 1.
pub fn make_par(tab: BrowserTab) {
  send(tab, "A", 3)
  send(tab, "B", 1)
  send(tab, "A", 2)
}

pub fn go_one_over(tab: BrowserTab) {
  send(tab, "A", 3)
  send(tab, "A", 1)
  send(tab, "B", 1)
  send(tab, "A", 2)
}

pub fn town_name(tab: BrowserTab) -> Text {
  wait(100ms)
  tab.texts(css(".tally h2")).join("")
}

pub fn choose_town(tab: BrowserTab, number: Int) {
  tab.click("Towns")
  tab.click(css("#town-{number}"))
  wait(100ms)
}

// The total that the chart shows.
pub fn stars(tab: BrowserTab) -> Text {
  tab.click("Towns")
  total = tab.texts(css(".chart header .muted")).join("")
  tab.click("Close")
  total
}

pub fn reload(tab: BrowserTab) {
  tab.reload()
  wait(100ms)
}

pub fn stored(tab: BrowserTab) -> Logbook {
  text = tab.stored(:local, "water-trams") else panic("nothing was saved")
  json.try_decode<Logbook>(text) else panic("what was saved is damaged")
}

pub fn guide(tab: BrowserTab) -> Text { tab.texts(css("#guide")).join("") }

// The sentences of the preview that's open, if any is.
pub fn preview(tab: BrowserTab) -> List<Text> { tab.texts(css(".preview p, .preview li")) }

// The riders at home, the releases and the par.
pub fn tally(tab: BrowserTab) -> List<Text> { tab.texts(css(".tally dd")) }

// The buckets in cisterns, in cars and in the sea.
pub fn ledger(tab: BrowserTab) -> List<Text> { tab.texts(css(".share b")) }

// The cisterns in the picture, from the bottom up.
pub fn gauges(tab: BrowserTab) -> List<Text> { tab.texts(css(".gauge")) }

// All the numbers that a move can change.
pub fn figures(tab: BrowserTab) -> List<Text> {
  tally(tab) + ledger(tab) + tab.texts(css(".weight"))
}
