// What the browser keeps for all of its tabs: the logbook, and the choice of Sound.
import json
import storage
import ../coast/coast { TownNumber }
import ../coast/generator { Puzzle }
import ../coast/logbook { Logbook, Score }
import ../coast/salvage { salvage }
import ../rules/town { Move }

pub const key = "water-trams"

// The slot writes the logbook, and shows the notice if that fails. It's not used for reading, since
// it takes nothing from other tabs after a failure.
//
// Before it writes over text that it can't read, it copies that to `water-trams.unread`, or if that
// holds other text, to `water-trams.unread.2` and so on.
live slot = storage.slot(key, unlike_any_save)

// A slot takes damaged text to mean its default, so it sees no need to write the default over it.
// If that were an empty logbook, a fresh start would leave the damage there, and its notice would
// come back at each reload. No save is equal to this one, since a game with no moves isn't listed.
const unlike_any_save = Logbook { unfinished: Map.of([1], town => (town, [])) }

live muted = storage.slot("water-trams-muted", false)
pub live is_muted = @muted.value

// What the browser held when this tab last read or wrote it.
var stored_text: Text? = none
var stored = Logbook {}

// The same, with any changes that haven't been saved.
pub var logbook = Logbook {}

// Whether the browser held a logbook, and all of it could be read.
var is_whole = false

pub var is_damage_shown = false

// The best scores that are only in this tab.
pub live unsaved_bests = @logbook.bests.filter((town, best) => not is_saved(town, best))

// Whether the browser holds this score for the town, or a better one.
pub fn is_saved(town: TownNumber, score: Score) -> Bool {
  @stored.bests.get(town) is some(best) and best.releases <= score.releases
}

pub fn read_again() {
  text = Storage.get(:local, key)
  if text == @stored_text { return }
  found = json.try_decode<Logbook>(text else "")
  newest = found else salvage(text else "")
  @logbook = newest.with_changes(@stored, @logbook)
  @stored = newest
  @is_whole = found is not none
  if text is not none and not @is_whole { @is_damage_shown = true }
  @stored_text = text
}

// A town's game, which has no moves if it hasn't been begun. It's none if there's no telling,
// because the save has been erased or damaged.
pub fn load_game(puzzle: Puzzle) -> List<Move>? {
  moves = @logbook.game(puzzle.number)
  if puzzle.start.after(moves) is none {
    drop_refused_game(puzzle.number)
    return none
  }

  if moves.is_empty() and not @is_whole { none } else { moves }
}

// A game that the rules refuse is damage too, but the slot can read it, and so would keep no copy.
// This one always goes under the first of the slot's keys, and replaces any copy that's there.
fn drop_refused_game(town: TownNumber) {
  _ = Storage.set(:local, "{key}.unread", Storage.get(:local, key))
  @logbook.note_moves(town, [])
  @is_whole = false
  @is_damage_shown = true
}

pub fn hide_damage() { @is_damage_shown = false }

// Saves this change, and all that couldn't be saved before, on top of what other tabs have saved.
// Returns whether the logbook was saved.
pub fn change(make_change: fn(edit Logbook)) -> Bool {
  read_again()
  make_change(edit @logbook)
  if not write() { return false }

  // The notice of a failed save stays until each slot that failed has saved.
  if @muted.has_failed { @muted.set(@muted.value) }
  true
}

// A visit leaves damaged text where it is, so that the notice comes back after a reload.
pub fn note_visit(town: TownNumber) {
  read_again()
  @logbook.last_visited = town
  if @is_whole or @stored_text is none { _ = write() }
}

pub fn toggle_sound() { @muted.set(not @is_muted) }

fn write() -> Bool {
  @slot.set(@logbook)
  if @slot.has_failed { return false }
  @stored = @logbook
  @stored_text = Storage.get(:local, key)
  @is_whole = true
  true
}
