// Playing on after a save has failed, and what the page says of it.
import random
import test_tabs { BrowserTab, becomes_true, css, open_tab, wait }
import ../../rules/town { Move }
import ../helpers {
  choose_town, failed_save_notice, figures, finish_first_town, ledger, open_town, press_keys,
  reload, send, stars, stored, tally,
}

with test_tabs

test "turns that couldn't be saved outlast another tab's save of another town" {
  tab = open_town(1)
  tab.set_storage_full(true)
  send(tab, "A", 3)
  tab.hide()
  tab.store(:local, "water-trams", `{"last_visited":2}`)
  tab.show()
  expect tally(tab) == ["2/4", "1", "3"]
}

test "once there's room, the next move saves the game, though another tab has saved since" {
  (first, second) = (open_town(1), open_town(2))
  first.set_storage_full(true)
  send(first, "A", 3)
  expect first.is_visible(failed_save_notice)
  first.set_storage_full(false)
  second.click("Line A, bucket 1")
  send(first, "B", 1)
  expect not first.is_visible(failed_save_notice)
  for tab in [first, second] { reload(tab) }
  expect tally(first) == ["3/4", "2", "3"] and ledger(second)[1] == "1"
}

test "a score that couldn't be saved is saved later, from another town" {
  (first, second) = (open_town(1), open_town(2))
  first.set_storage_full(true)
  finish_first_town(first)
  first.set_storage_full(false)
  second.click("Line A, bucket 1")
  choose_town(first, 3)
  first.click("Line A, bucket 1")
  for tab in [first, second] { reload(tab) }
  expect stars(first) == "3 stars"
  expect ledger(first)[1] == "1" and ledger(second)[1] == "1"
}

test "a score that's saved late spares a better one, and a game that was begun since" {
  set_time_limit(120s)
  (first, second) = (open_town(1), open_town(1))
  first.set_storage_full(true)
  finish_first_town(first, is_one_over: true)
  choose_town(first, 3)
  first.set_storage_full(false)
  finish_first_town(second)
  second.click("Play again")
  second.click("Line A, bucket 1")
  first.click("Line A, bucket 1")
  expect stored(first).bests.get(1)?.releases == 3 and stored(first).game(1) == [Move.fill(0)]
}

test "an unsaved game outlasts another tab's move in its town, but only while it's being played" {
  (first, second) = (open_town(1), open_town(1))
  first.set_storage_full(true)
  send(first, "A", 3)
  first.set_storage_full(false)
  second.click("Line A, bucket 1")
  second.click("Line A, bucket 2")
  if each(true, false) {
    send(first, "B", 1)
    expect tally(first) == ["3/4", "2", "3"] and tally(second) == ["3/4", "2", "3"]
    second.click("Undo")
    expect tally(first) == ["2/4", "1", "3"]
  } else {
    choose_town(first, 3)
    first.click("Line A, bucket 1")
    expect stored(first).game(1) == [Move.fill(0), Move.fill(0)]
  }
}

// What one tab has done: the game in a town of its own, and its scores in town 1.
data Work { moves: List<Move> = [], scores: List<Int> = [] }

test "whenever there's room, a move saves all of its tab's work, and spares the other's" {
  set_time_limit(120s)
  var rng = random.new(each(0..6)), done = [Work {}, Work {}], kept = [Work {}, Work {}]
  (homes, tabs) = ([2, 3], [open_town(2), open_town(3)])
  for tab in tabs { tab.set_frame_rate(1) }
  for _ in 0..12 {
    (turn, is_full) = (rng.below(2), rng.chance(0.5))
    for tab in tabs { tab.set_storage_full(is_full) }
    if rng.chance(0.25) {
      releases = 3 + rng.below(2)
      choose_town(tabs[turn], 1)
      finish_first_town(tabs[turn], is_one_over: releases == 4, is_hurried: true)
      choose_town(tabs[turn], homes[turn])
      done[turn].scores.push(releases)
    } else if not done[turn].moves.is_empty() and rng.chance(0.4) {
      tabs[turn].click("Undo")
      done[turn].moves = []
    } else {
      tabs[turn].click("Line A, bucket 1")
      move: Move = if done[turn].moves.size % 2 == 0 { :fill(0) } else { :drain(0) }
      done[turn].moves.push(move)
    }

    if not is_full {
      kept[turn] = done[turn]
      expect not tabs[turn].is_visible(failed_save_notice)
    }

    logbook = stored(tabs[turn])
    expect logbook.bests.get(1)?.releases == (kept[0].scores + kept[1].scores).min()
    for i, home in homes {
      expect (logbook.unfinished.get(home) else []) == kept[i].moves
    }
  }
}

test "a town can be finished when nothing can be saved, and the page says so" {
  tab = open_town(1)
  tab.set_storage_full(true)
  finish_first_town(tab)
  expect tab.is_visible("Right on par") and tab.screen().contains("couldn't be saved")
}

test "a finish that couldn't be saved says so in view, though the notice was dismissed" {
  set_time_limit(120s)
  (width, height) = each((1280, 800), (390, 700))
  tab = open_town(1)
  tab.set_frame_rate(2)
  tab.resize(width, height)
  tab.set_storage_full(true)
  send(tab, "A", 3)
  tab.click("Dismiss")
  send(tab, "B", 1)
  send(tab, "A", 2)
  expect tab.count(css(".finish .earned")) == 3
    and tab.is_visible("These stars couldn't be saved on this device.")
  controls = tab.bounding_box(css("aside"))
  for part in [css(".tally"), css(".finish .stars"), css(".finish .alert"), "Play again"] {
    box = tab.bounding_box(part)
    expect controls.y <= box.y and box.y + box.height <= F64(height)
  }

  tab.set_storage_full(false)
  for control in ["Play again", "Line A, bucket 1"] { tab.click(control) }
  expect not tab.screen().contains("couldn't be saved")
  reload(tab)
  expect stars(tab) == "3 stars"
}

test "a finish that was saved has no warning" {
  tab = open_town(1)
  finish_first_town(tab)
  expect tab.count(css(".finish .earned")) == 3 and not tab.screen().contains("couldn't be saved")
}

test "the notice that Sound couldn't be saved goes with the first move that is" {
  tab = open_tab("/?town=1")
  tab.set_frame_rate(2)
  wait(100ms)
  tab.set_storage_full(true)
  tab.click("Sound")
  expect tab.is_visible(failed_save_notice)
  tab.set_storage_full(false)
  send(tab, "A", 3)
  expect not tab.is_visible(failed_save_notice)
  reload(tab)
  expect tally(tab) == ["2/4", "1", "3"] and tab.attribute("Sound", "aria-pressed") == "false"
}

// Wherever stars show, they have a warning exactly when a reload would leave fewer.
fn check_stars(tab: BrowserTab) {
  kept = stored(tab).bests.get(1)?.stars() else 0
  if tab.count(css(".finish")) == 1 {
    is_lost = tab.count(css(".finish .earned")) > kept
    expect tab.has_text(css(".finish"), "couldn't be saved") == is_lost
  }

  tab.click("Towns")
  is_lost = tab.count(css("#town-1 .earned")) > kept
  expect tab.has_text(css("#town-1"), "Not saved") == is_lost
  expect tab.has_text(css(".chart"), "stars couldn't be saved") == is_lost
  expect tab.count(css(".town", showing: "Not saved")) == if is_lost { 1 } else { 0 }
  tab.click("Close")
}

type Step = finish(Int) | finish_in_other_tab(Int) | pour | dismiss | visit | reload

test "however saves fail, stars have a warning just when they would be lost" {
  set_time_limit(120s)
  steps: List<Step> = [
    :finish(2), :finish(2), :finish(3), :finish_in_other_tab(2), :finish_in_other_tab(3),
    :pour, :dismiss, :dismiss, :visit, :reload,
  ]

  var rng = random.new(each(0..8))
  (tab, other) = (open_town(1), open_town(1))
  for it in [tab, other] { it.set_frame_rate(1) }
  for _ in 0..8 {
    is_full = rng.chance(0.6)
    for it in [tab, other] { it.set_storage_full(is_full) }
    step = steps[rng.below(steps.size)]
    match step {
      :finish(earned) | :finish_in_other_tab(earned) => {
        finisher = if step is :finish(_) { tab } else { other }
        if finisher.is_enabled("Start over") { finisher.click("Start over") }
        finish_first_town(finisher, is_one_over: earned == 2, is_hurried: true)
        expect becomes_true(30s, () => finisher.count(css(".finish")) == 1)
      }
      :pour => {
        if tab.is_enabled("Start over") { tab.click("Start over") }
        tab.press("a")
      }
      :dismiss => if tab.is_visible(failed_save_notice) { tab.click("Dismiss") }
      :visit => for town in [2, 1] { choose_town(tab, town) }
      :reload => reload(tab)
    }

    check_stars(tab)
    if not is_full and step is :finish(_) | :pour {
      expect not tab.screen().contains("couldn't be saved")
    }
  }
}

test "whatever couldn't be saved, the next change to the game saves it and ends the notice" {
  set_time_limit(120s)
  failed = each(
    ["Sound"],
    ["Line B, bucket 1"],
    ["Sound", "Line B, bucket 1"],
    ["Line B, bucket 1", "Sound"],
  )
  key = each("a", "shift+a", "u", "r")
  tab = open_town(1)
  tab.set_frame_rate(1)
  press_keys(tab, "a a a shift+a a")

  // The sound is on just while Sound is pressed, since the simulated browser has no audio.
  tab.set_storage_full(true)
  for control in failed {
    if control == "Sound" { tab.store(:local, "water-trams-muted", "false") }
    tab.click(control)
  }

  expect tab.is_visible(failed_save_notice)
  tab.set_storage_full(false)
  tab.press(key)
  expect not tab.is_visible(failed_save_notice)
  wait(10s)
  shown = (figures(tab), tab.attribute("Sound", "aria-pressed"))
  reload(tab)
  expect (figures(tab), tab.attribute("Sound", "aria-pressed")) == shown
}
