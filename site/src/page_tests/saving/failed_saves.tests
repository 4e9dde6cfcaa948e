// Playing on after a save has failed.
import random
import test_tabs
import ../../rules/town { Move }
import ../helpers {
  choose_town, failed_save_notice, finish_first_town, ledger, open_town, reload, send, stars,
  stored, tally,
}

with test_tabs

test "once there's room, the next move saves the game, though another tab has saved since" {
  (first, second) = (open_town(1), open_town(2))
  first.set_storage_full(true)
  send(first, "A", 3)
  expect first.is_visible(failed_save_notice)
  first.set_storage_full(false)
  second.click("Line A, bucket 1")
  send(first, "B", 1)
  expect not first.is_visible(failed_save_notice)
  for tab in [first, second] { reload(tab) }
  expect tally(first) == ["3/4", "2", "3"] and ledger(second)[1] == "1"
}

test "a score that couldn't be saved is saved later, from another town" {
  (first, second) = (open_town(1), open_town(2))
  first.set_storage_full(true)
  finish_first_town(first)
  first.set_storage_full(false)
  second.click("Line A, bucket 1")
  choose_town(first, 3)
  first.click("Line A, bucket 1")
  for tab in [first, second] { reload(tab) }
  expect stars(first) == "3 stars"
  expect ledger(first)[1] == "1" and ledger(second)[1] == "1"
}

test "a score that's saved late spares a better one, and a game that was begun since" {
  set_time_limit(120s)
  (first, second) = (open_town(1), open_town(1))
  first.set_storage_full(true)
  finish_first_town(first, is_one_over: true)
  choose_town(first, 3)
  first.set_storage_full(false)
  finish_first_town(second)
  second.click("Play again")
  second.click("Line A, bucket 1")
  first.click("Line A, bucket 1")
  expect stored(first).bests.get(1)?.releases == 3 and stored(first).game(1) == [Move.fill(0)]
}

test "an unsaved game outlasts another tab's move in its town, but only while it's being played" {
  (first, second) = (open_town(1), open_town(1))
  first.set_storage_full(true)
  send(first, "A", 3)
  first.set_storage_full(false)
  second.click("Line A, bucket 1")
  second.click("Line A, bucket 2")
  if each(true, false) {
    send(first, "B", 1)
    expect tally(first) == ["3/4", "2", "3"] and tally(second) == ["3/4", "2", "3"]
    second.click("Undo")
    expect tally(first) == ["2/4", "1", "3"]
  } else {
    choose_town(first, 3)
    first.click("Line A, bucket 1")
    expect stored(first).game(1) == [Move.fill(0), Move.fill(0)]
  }
}

// What one tab has done: the game in a town of its own, and its scores in town 1.
data Work { moves: List<Move> = [], scores: List<Int> = [] }

test "whenever there's room, a move saves all of its tab's work, and spares the other's" {
  set_time_limit(120s)
  var rng = random.new(each(0..6)), done = [Work {}, Work {}], kept = [Work {}, Work {}]
  (homes, tabs) = ([2, 3], [open_town(2), open_town(3)])
  for tab in tabs { tab.set_frame_rate(1) }
  for _ in 0..12 {
    (turn, is_full) = (rng.below(2), rng.chance(0.5))
    for tab in tabs { tab.set_storage_full(is_full) }
    if rng.chance(0.25) {
      releases = 3 + rng.below(2)
      choose_town(tabs[turn], 1)
      finish_first_town(tabs[turn], is_one_over: releases == 4, is_hurried: true)
      choose_town(tabs[turn], homes[turn])
      done[turn].scores.push(releases)
    } else if not done[turn].moves.is_empty() and rng.chance(0.4) {
      tabs[turn].click("Undo")
      done[turn].moves = []
    } else {
      tabs[turn].click("Line A, bucket 1")
      move: Move = if done[turn].moves.size % 2 == 0 { :fill(0) } else { :drain(0) }
      done[turn].moves.push(move)
    }

    if not is_full {
      kept[turn] = done[turn]
      expect not tabs[turn].is_visible(failed_save_notice)
    }

    logbook = stored(tabs[turn])
    expect logbook.bests.get(1)?.releases == (kept[0].scores + kept[1].scores).min()
    for i, home in homes {
      expect (logbook.unfinished.get(home) else []) == kept[i].moves
    }
  }
}
