// Playing in several tabs of one browser.
import random
import test_tabs { BrowserTab, css, wait }
import ../helpers { figures, finish_first_town, ledger, open_town, send, tally, town_name }

with test_tabs

test "two tabs don't wipe out each other's games" {
  (first, second) = (open_town(1), open_town(2))
  first.click("Line A, bucket 2")
  second.click("Line A, bucket 1")
  first.reload()
  expect town_name(first) == "Polperrin" and ledger(first) == ["4", "2", "0"]
}

test "a tab that was left open doesn't wipe out what another has played in its town" {
  (left_open, other) = (open_town(1), open_town(1))
  send(other, "A", 3)
  send(other, "B", 1)
  other.close()
  left_open.click("Line A, bucket 1")
  left_open.reload()
  expect town_name(left_open) == "Polperrin"
  expect tally(left_open) == ["3/4", "2", "3"] and ledger(left_open) == ["4", "1", "1"]
}

// Everything that reads or writes a town's saved game.
type Step = pour(Str) | turn(Str) | tool(Str) | reload

fn take_step(tab: BrowserTab, step: Step) {
  match step {
    :pour(letter) => tab.click("Line {letter}, bucket 1")
    :turn(letter) => {
      send(tab, letter, 3)
      wait(4s)  // The Home count waits for the ride, which is longer at one frame a second.
    }
    :tool(name) => if tab.is_visible(name) and tab.is_enabled(name) { tab.click(name) }
    :reload => tab.reload()
  }

  wait(100ms)
}

test "a game goes the same in one tab as it does spread over several" {
  set_time_limit(120s)
  steps: List<Step> = [
    :pour("A"), :pour("B"), :turn("A"), :turn("A"), :turn("B"), :turn("C"),
    :tool("Undo"), :tool("Call back"), :tool("Start over"), :tool("Rewind"), :reload,
  ]

  var rng = random.new(each(0..8)), eraser = 0
  (tabs, elsewhere) = ([open_town(4), open_town(4)], open_town(5))
  alone = open_town(4, browser: "another")
  for tab in [tabs[0], tabs[1], elsewhere, alone] { tab.set_frame_rate(1) }
  for _ in 0..15 {
    step = steps[rng.below(steps.size)]
    drawn = rng.below(tabs.size)

    // Only the tab that started over can take that back, or give it up by reloading.
    is_erased = alone.is_disabled("Start over") and alone.is_enabled("Undo")
    if not is_erased { eraser = drawn }
    turn = if step is :tool("Undo") | :reload { eraser } else { drawn }
    take_step(alone, step)
    take_step(tabs[turn], step)
    take_step(elsewhere, :pour("A"))
    for tab in tabs { expect figures(tab) == figures(alone) }
  }
}

test "a tab that slept through another's turns catches up when it's shown" {
  tab = open_town(1)
  tab.hide()
  logbook = `{"unfinished":[[1,[{"fill":0},{"fill":0},{"fill":0},{"release":0}]]]}`
  tab.store(:local, "water-trams", logbook, is_heard: false)
  tab.show()
  expect tally(tab) == ["2/4", "1", "3"]
}

test "a hint and a result outlast play in another town, and a result gives way to a new game" {
  (tab, elsewhere) = (open_town(1), open_town(2))
  tab.click("Hint")
  elsewhere.click("Line A, bucket 1")
  expect tab.count(css(".hinted")) == 1
  finish_first_town(tab)
  elsewhere.click("Line A, bucket 1")
  expect tab.is_visible("Right on par")
  send(open_town(1), "A", 3)
  expect tally(tab) == ["2/4", "1", "3"]
}

test "two tabs that finish one town keep the better score" {
  set_time_limit(120s)
  (quick, slow) = (open_town(1), open_town(1))
  finish_first_town(quick)
  finish_first_town(slow, is_one_over: true)
  expect slow.is_visible("1 over par")
  slow.reload()
  slow.click("Towns")
  expect slow.count(css("#town-1 .earned")) == 3
}
