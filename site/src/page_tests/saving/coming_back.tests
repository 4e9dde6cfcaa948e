// Coming back later to what was saved.
import test_tabs { css, open_tab, wait }
import ../helpers { finish_first_town, gauges, ledger, open_town, send, tally, town_name }

with test_tabs

test "a game survives a reload and a visit to another town, and so does an Undo" {
  tab = open_town(1)
  send(tab, "A", 3)
  tab.click("Line B, bucket 1")
  tab.visit("/?town=2")
  expect town_name(tab) == "Port Tremouth"
  tab.visit("/?town=1")
  expect town_name(tab) == "Polperrin" and gauges(tab) == ["2/4", "3/8"]
  tab.click("Undo")
  tab.reload()
  expect town_name(tab) == "Polperrin" and gauges(tab) == ["3/4", "3/8"]
}

// This is what players' browsers already hold, so don't change it to suit the code.
const first_logbook = `{"last_visited":19,"bests":[[1,{"releases":4,"par":3}]],`
  + `"unfinished":[[19,[{"fill":0},{"fill":0},{"drain":0},{"release":2}]]]}`

test "a score and a game that were saved by the first version still open" {
  tab = open_town(1)
  tab.store(:local, "water-trams", first_logbook)
  tab.visit("/")
  expect town_name(tab) == "Upper Saltdene"
  expect tally(tab) == ["1/9", "1", "13"] and ledger(tab) == ["13", "1", "0"]
  tab.click("Towns")
  expect tab.count(css("#town-1 .earned")) == 2 and tab.is_visible("2 stars")
}

test "a game plays through with the sound on, and it stays off after a reload" {
  set_time_limit(120s)
  tab = open_tab("/")
  tab.set_frame_rate(5)
  wait(100ms)
  expect tab.attribute("Sound", "aria-pressed") == "true"
  finish_first_town(tab)
  tab.click("Sound")
  tab.reload()
  expect tab.attribute("Sound", "aria-pressed") == "false"
}
