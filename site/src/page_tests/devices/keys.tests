// Playing by the keyboard, and with a screen reader.
import random
import test_tabs { BrowserTab, css, wait }
import ../../coast/generator { generate }
import ../../rules/town { Move, in_cars, in_cisterns }
import ../helpers { guide, ledger, open_town, press_keys, preview, tally }

with test_tabs

test "the keys fill, pour back, release, undo and ask for a hint" {
  tab = open_town(1)
  press_keys(tab, "a a a a p a c")
  expect ledger(tab) == ["3", "3", "0"]
  press_keys(tab, "shift+a b shift+b")
  wait(6s)
  expect tally(tab) == ["3/4", "2", "3"]
  press_keys(tab, "u h")
  expect guide(tab).starts_with("Add 1 bucket to line B.")
}

test "after v, a line's letter previews it if it comes in time, and otherwise adds a bucket" {
  tab = open_town(1)
  tab.press("v")
  wait(2s)
  tab.press("a")
  expect ledger(tab) == ["5", "1", "0"] and preview(tab) == []
  tab.press("v")
  wait(1s)
  tab.press("a")
  expect ledger(tab) == ["5", "1", "0"]
  expect preview(tab)[0] == "Add 2 buckets. It sends 3 to the Market cistern, and none to the sea."
}

fn press_keys_for(tab: BrowserTab, move: Move) {
  letter = ["a", "b", "c"][move.line()]
  if move is :drain(_) { tab.press("p") }
  tab.press(if move is :release(_) { "shift+{letter}" } else { letter })
}

test "however fast the keys come, the page makes just the moves that the rules allow" {
  set_time_limit(120s)
  var rng = random.new(each(0..6)), town = generate(4).start, last_made: Move? = none
  tab = open_town(4)
  tab.set_frame_rate(4)
  for _ in 0..20 {
    line = rng.below(town.lines.size)
    for _ in 0..rng.between(1, 4) {
      move = [Move.fill(line), Move.fill(line), Move.drain(line), Move.release(line)][rng.below(4)]

      // The same release twice running would be a double click.
      wait(if move is :release(_) and last_made == move { 6s } else { 50ms * rng.below(4) })
      press_keys_for(tab, move)
      if not town.is_everyone_home() and town.make(move) { last_made = move }
      expect tally(tab)[1] == "{town.releases}"
      expect ledger(tab)
        == [in_cisterns(town.cisterns), in_cars(town.lines), town.sea].map(count => "{count}")
    }
  }
}

test "keys don't reach the game while the help is open" {
  tab = open_town(1)
  tab.click("How to play")
  expect tab.is_visible("Add a bucket to line A")
  tab.press("a")
  tab.press("escape")
  expect not tab.is_visible("Add a bucket to line A") and ledger(tab) == ["6", "0", "0"]
}

test "a screen reader is told of each cistern, and of whoever is waiting" {
  tab = open_town(19)
  expect tab.texts(css("#terraces li")) == [
    "The Quay has no cistern. Waiting: a rider for the Summit.",
    "The Market has 1 of 4 buckets.",
    "The Gardens has 3 of 3 buckets.",
    "The Chapel has 2 of 2 buckets.",
    "The Summit has 8 of 8 buckets.",
  ]
}
