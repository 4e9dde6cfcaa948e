// Finishing towns, moving between them, and coming back later.
import random
import test_tabs { BrowserTab, css, open_tab, wait }
import ../helpers { figures, finish_first_town, gauges, ledger, open_town, send, tally, town_name }

with test_tabs

test "making par earns three stars, and leads to a fresh game in the next town" {
  tab = open_town(1)
  finish_first_town(tab)
  expect tab.is_visible("Right on par") and tab.count(css(".finish .earned")) == 3
  expect tab.count(css(".house:not(.lit)")) == 0 and tab.count(css(".burst")) == 5
  expect tab.is_focused("On to Port Tremouth")
  tab.click("On to Port Tremouth")
  expect town_name(tab) == "Port Tremouth" and tally(tab) == ["0/4", "0", "3"]
  tab.back()
  expect town_name(tab) == "Polperrin" and tally(tab) == ["0/4", "0", "3"]
}

test "one release over par earns two stars, and the town can be played again" {
  tab = open_town(1)
  finish_first_town(tab, is_one_over: true)
  expect tab.is_visible("1 over par") and tab.count(css(".finish .earned")) == 2
  expect tab.texts(css(".finish p")) == ["That took 4 releases. It can be done in 3."]
  expect tab.count(css(".burst")) == 0
  tab.click("Play again")
  expect tally(tab) == ["0/4", "0", "3"]
}

test "two releases over par earn one star" {
  tab = open_town(1)
  for (letter, buckets) in [("A", 3), ("B", 1), ("B", 1), ("B", 1), ("A", 2)] {
    send(tab, letter, buckets)
  }

  expect tab.is_visible("2 over par") and tab.count(css(".finish .earned")) == 1
  expect tab.texts(css(".finish p")) == ["That took 5 releases. It can be done in 3."]
  expect tab.count(css(".burst")) == 0 and ledger(tab) == ["3", "0", "3"]
}

test "a game survives a reload and a visit to another town, and so does an Undo" {
  tab = open_town(1)
  send(tab, "A", 3)
  tab.click("Line B, bucket 1")
  tab.visit("/?town=2")
  expect town_name(tab) == "Port Tremouth"
  tab.visit("/?town=1")
  expect town_name(tab) == "Polperrin" and gauges(tab) == ["2/4", "3/8"]
  tab.click("Undo")
  tab.reload()
  expect town_name(tab) == "Polperrin" and gauges(tab) == ["3/4", "3/8"]
}

test "an address that names no town opens the last one visited" {
  _ = open_town(3)
  tab = open_tab(each("/", "/?town=0", "/?town=1000", "/?town=pier"))
  expect town_name(tab) == "Little Pencombe" and tab.address() == "/?town=3"
}

test "two tabs don't wipe out each other's games" {
  (first, second) = (open_town(1), open_town(2))
  first.click("Line A, bucket 2")
  second.click("Line A, bucket 1")
  first.reload()
  expect town_name(first) == "Polperrin" and ledger(first) == ["4", "2", "0"]
}

test "a tab that was left open doesn't wipe out what another has played in its town" {
  (left_open, other) = (open_town(1), open_town(1))
  send(other, "A", 3)
  send(other, "B", 1)
  other.close()
  left_open.click("Line A, bucket 1")
  left_open.reload()
  expect town_name(left_open) == "Polperrin"
  expect tally(left_open) == ["3/4", "2", "3"] and ledger(left_open) == ["4", "1", "1"]
}

// Everything that reads or writes a town's saved game.
type Step = pour(Str) | turn(Str) | tool(Str) | reload

fn take_step(tab: BrowserTab, step: Step) {
  match step {
    :pour(letter) => tab.click("Line {letter}, bucket 1")
    :turn(letter) => {
      send(tab, letter, 3)
      wait(4s)  // The Home count waits for the ride, which is longer at one frame a second.
    }
    :tool(name) => if tab.is_visible(name) and tab.is_enabled(name) { tab.click(name) }
    :reload => tab.reload()
  }

  wait(100ms)
}

test "a game goes the same in one tab as it does spread over several" {
  set_time_limit(120s)
  steps: List<Step> = [
    :pour("A"), :pour("B"), :turn("A"), :turn("A"), :turn("B"), :turn("C"),
    :tool("Undo"), :tool("Call back"), :tool("Start over"), :tool("Rewind"), :reload,
  ]

  var rng = random.new(each(0..8)), eraser = 0
  (tabs, elsewhere) = ([open_town(4), open_town(4)], open_town(5))
  alone = open_town(4, browser: "another")
  for tab in [tabs[0], tabs[1], elsewhere, alone] { tab.set_frame_rate(1) }
  for _ in 0..15 {
    step = steps[rng.below(steps.size)]
    drawn = rng.below(tabs.size)

    // Only the tab that started over can take that back, or give it up by reloading.
    is_erased = alone.is_disabled("Start over") and alone.is_enabled("Undo")
    if not is_erased { eraser = drawn }
    turn = if step is :tool("Undo") | :reload { eraser } else { drawn }
    take_step(alone, step)
    take_step(tabs[turn], step)
    take_step(elsewhere, :pour("A"))
    for tab in tabs { expect figures(tab) == figures(alone) }
  }
}

test "a tab that slept through another's turns catches up when it's shown" {
  tab = open_town(1)
  tab.hide()
  logbook = `{"unfinished":[[1,[{"fill":0},{"fill":0},{"fill":0},{"release":0}]]]}`
  tab.store(:local, "water-trams", logbook, is_heard: false)
  tab.show()
  expect tally(tab) == ["2/4", "1", "3"]
}

test "a hint and a result outlast play in another town, and a result gives way to a new game" {
  (tab, elsewhere) = (open_town(1), open_town(2))
  tab.click("Hint")
  elsewhere.click("Line A, bucket 1")
  expect tab.count(css(".hinted")) == 1
  finish_first_town(tab)
  elsewhere.click("Line A, bucket 1")
  expect tab.is_visible("Right on par")
  send(open_town(1), "A", 3)
  expect tally(tab) == ["2/4", "1", "3"]
}

test "turns that couldn't be saved outlast another tab's save of another town" {
  tab = open_town(1)
  tab.set_storage_full(true)
  send(tab, "A", 3)
  tab.hide()
  tab.store(:local, "water-trams", `{"last_visited":2}`)
  tab.show()
  expect tally(tab) == ["2/4", "1", "3"]
}

test "a game in play outlasts its logbook being erased or spoiled" {
  tab = open_town(1)
  send(tab, "A", 3)
  tab.store(:local, "water-trams", each(none, "nonsense"))
  expect tally(tab) == ["2/4", "1", "3"]
}

// This is what players' browsers already hold, so don't change it to suit the code.
const first_logbook = `{"last_visited":19,"bests":[[1,{"releases":4,"par":3}]],`
  + `"unfinished":[[19,[{"fill":0},{"fill":0},{"drain":0},{"release":2}]]]}`

test "a score and a game that were saved by the first version still open" {
  tab = open_town(1)
  tab.store(:local, "water-trams", first_logbook)
  tab.visit("/")
  expect town_name(tab) == "Upper Saltdene"
  expect tally(tab) == ["1/9", "1", "13"] and ledger(tab) == ["13", "1", "0"]
  tab.click("Towns")
  expect tab.count(css("#town-1 .earned")) == 2 and tab.is_visible("2 stars")
}

test "two tabs that finish one town keep the better score" {
  set_time_limit(120s)
  (quick, slow) = (open_town(1), open_town(1))
  finish_first_town(quick)
  finish_first_town(slow, is_one_over: true)
  expect slow.is_visible("1 over par")
  slow.reload()
  slow.click("Towns")
  expect slow.count(css("#town-1 .earned")) == 3
}

test "a town can be finished when nothing can be saved, and the page says so" {
  tab = open_town(1)
  tab.set_storage_full(true)
  finish_first_town(tab)
  expect tab.is_visible("Right on par") and tab.screen().contains("couldn't be saved")
}

test "a saved game that the rules refuse is dropped" {
  tab = open_town(1)
  tab.click("Line A, bucket 1")
  saved = tab.stored(:local, "water-trams") else panic("nothing was saved")
  tab.store(:local, "water-trams", saved.replace("fill", each("release", "nonsense")))
  tab.reload()
  expect town_name(tab) == "Polperrin" and ledger(tab) == ["6", "0", "0"]
}

test "the chart keeps the best of several tries" {
  set_time_limit(120s)
  tab = open_town(1)
  finish_first_town(tab, is_one_over: true)
  tab.click("Play again")
  finish_first_town(tab)
  tab.click("Play again")
  finish_first_town(tab, is_one_over: true)
  tab.reload()
  tab.click("Towns")
  expect tab.count(css("#town-1 .earned")) == 3 and tab.count(css(".chart .earned")) == 3
  expect tab.is_visible("3 stars")
}

test "choosing a town in the middle of a ride closes the chart, and leaves the ride behind" {
  tab = open_town(1)
  tab.click("Line A, bucket 3")
  tab.click("Release line A")
  tab.click("Towns")
  expect tab.count(css(".town")) == 18
  tab.click(css("#town-7"))
  expect town_name(tab) == "High Wrackgarth" and tab.count(css(".town")) == 0
  expect gauges(tab) == ["0/4", "2/3", "7/8"] and tally(tab) == ["0/7", "0", "5"]
}

test "a town beyond the chart is listed once it's been begun" {
  tab = open_town(1)
  tab.click("Towns")
  tab.click(each("Today's town", "Surprise me"))
  name = town_name(tab)
  tab.click("Line A, bucket 1")
  tab.click("Towns")
  expect tab.texts(css(".town b"))[18..] == [name]
}

test "the chart adds up every town's stars, and lists each town beyond it once" {
  tab = open_town(1)
  logbook = `{"bests":[[1,{"releases":3,"par":3}],[500,{"releases":11,"par":10}],`
    + `[19,{"releases":20,"par":13}]],"unfinished":[[500,[{"fill":0}]],[20,[{"fill":0}]]]}`
  tab.store(:local, "water-trams", logbook)
  tab.click("Towns")
  expect tab.is_visible("6 stars")
  expect tab.texts(css(".town small"))[18..] == ["19", "20", "500"]
}

test "a game plays through with the sound on, and it stays off after a reload" {
  set_time_limit(120s)
  tab = open_tab("/")
  tab.set_frame_rate(5)
  wait(100ms)
  expect tab.attribute("Sound", "aria-pressed") == "true"
  finish_first_town(tab)
  tab.click("Sound")
  tab.reload()
  expect tab.attribute("Sound", "aria-pressed") == "false"
}
