// Undo and Start over, and taking Start over back.
import random
import test_tabs { BrowserTab, wait }
import ../helpers {
  choose_town, finish_first_town, gauges, guide, ledger, open_town, reload, send, stored, tally,
}

with test_tabs

test "Undo takes back the pouring, then the turn before, even in the middle of a ride" {
  tab = open_town(1)
  expect tab.is_disabled("Undo") and tab.is_disabled("Start over")
  tab.click("Line A, bucket 3")
  tab.click("Release line A")
  tab.click("Line B, bucket 2")
  tab.click("Undo")
  expect gauges(tab) == ["3/4", "3/8"] and tally(tab) == ["2/4", "1", "3"]
  tab.click("Undo")
  wait(1s)
  expect gauges(tab) == ["0/4", "6/8"] and tally(tab) == ["0/4", "0", "3"]
}

test "Start over goes back to the beginning" {
  tab = open_town(1)
  send(tab, "A", 3)
  send(tab, "B", 1)
  tab.click("Start over")
  expect ledger(tab) == ["6", "0", "0"] and tally(tab) == ["0/4", "0", "3"]
}

test "Undo brings back the whole game after Start over, saves it, and then goes on as usual" {
  tab = open_town(1)
  send(tab, "A", 3)
  send(tab, "B", 1)
  for control in ["Line A, bucket 1", "Start over", "Hint", "Undo"] { tab.click(control) }
  if each(false, true) { reload(tab) }
  expect tally(tab) == ["3/4", "2", "3"] and ledger(tab) == ["4", "1", "1"]
  tab.click("Undo")
  expect ledger(tab) == ["5", "0", "1"]
}

// All that the page shows but the guide's sentence, since Undo puts a hint or a refusal away.
fn game_shown(tab: BrowserTab) -> Text { tab.screen().replace(guide(tab), "") }

test "in any unfinished game, Start over and then Undo changes nothing" {
  set_time_limit(120s)
  var rng = random.new(each(0..4))
  tab = open_town(4)
  tab.set_frame_rate(1)
  for _ in 0..5 {
    letter = ["a", "a", "b", "c"][rng.below(4)]
    for key in ["a", letter, letter, "shift+{letter}"][..1 + rng.below(4)] { tab.press(key) }
    wait(8s)
    before = (game_shown(tab), stored(tab))
    tab.click("Start over")
    if rng.chance(0.5) { tab.click("Undo") } else { tab.press("u") }
    expect (game_shown(tab), stored(tab)) == before
  }
}

test "a refused move, a failed save and play in another town leave Start over to be taken back" {
  (tab, elsewhere) = (open_town(1), open_town(2))
  send(tab, "A", 3)
  tab.set_storage_full(each(false, true))
  for control in ["Start over", "Release line A", "Line B, bucket 1"] { tab.click(control) }
  tab.set_storage_full(false)
  tab.hide()
  elsewhere.click("Line A, bucket 1")
  tab.show()
  tab.click("Undo")
  expect tally(tab) == ["2/4", "1", "3"] and stored(tab).game(1).size == 4
}

type Ending = move_here | move_in_another_tab | finish_while_asleep | leaving | reloading

test "Start over is final after a move in any tab, a visit to another town or a reload" {
  (tab, other) = (open_town(1), open_town(1))
  send(tab, "A", 3)
  tab.click("Start over")
  match Ending.all[each(0..Ending.all.size)] {
    :move_here => for control in ["Line A, bucket 1", "Undo"] { tab.click(control) }
    :move_in_another_tab => for control in ["Line A, bucket 1", "Undo"] { other.click(control) }
    :finish_while_asleep => {
      tab.hide()
      tab.store(:local, "water-trams", `{"bests":[[1,{"releases":3,"par":3}]]}`, is_heard: false)
      tab.show()
    }
    :leaving => for town in [2, 1] { choose_town(tab, town) }
    :reloading => reload(tab)
  }

  expect tab.is_disabled("Undo")
  tab.press("u")
  expect tally(tab) == ["0/4", "0", "3"] and ledger(tab) == ["6", "0", "0"]
}

test "a finished game isn't brought back" {
  tab = open_town(1)
  finish_first_town(tab)
  tab.click(each("Play again", "Start over"))
  expect tab.is_disabled("Undo")
  tab.press("u")
  expect tally(tab) == ["0/4", "0", "3"]
}
