// The logbook that the browser keeps for all of its tabs.
import json
import storage
import ../coast/coast { TownNumber }
import ../coast/logbook { Logbook, Score }
import ../coast/salvage { salvage }

pub const key = "water-trams"

// The slot writes the logbook, keeps a copy of any damaged text that it replaces, and shows the
// notice if it fails. It's not used for reading, since it takes nothing from other tabs after that.
live slot = storage.slot(key, never_saved())
pub live has_failed = @slot.has_failed

// What the browser held when this tab last read or wrote it.
var stored_text: Text? = none
var stored = Logbook {}

// The same, with any changes that haven't been saved.
pub var logbook = Logbook {}

// Whether the browser held a logbook, and all of it could be read.
pub var is_whole = false

pub var is_damage_shown = false

// The best scores that are only in this tab.
pub live unsaved_bests = @logbook.bests.filter((town, best) => not is_saved(town, best))

// A slot won't write its default over damaged text, so this has an empty game, as no save does.
fn never_saved() -> Logbook {
  var odd = Logbook {}
  odd.unfinished[1] = []
  odd
}

// Whether the browser holds this score for the town, or a better one.
pub fn is_saved(town: TownNumber, score: Score) -> Bool {
  @stored.bests.get(town) is some(best) and best.releases <= score.releases
}

pub fn read_again() {
  text = Storage.get(:local, key)
  if text == @stored_text { return }
  found = json.try_decode<Logbook>(text else "")
  newest = found else salvage(text else "")
  @logbook = newest.with_changes(@stored, @logbook)
  @stored = newest
  @is_whole = found is not none
  if text is not none and not @is_whole { @is_damage_shown = true }
  @stored_text = text
}

// Saves this change, and any that couldn't be saved before, on top of what other tabs have saved.
pub fn change(make_change: fn(edit Logbook)) {
  read_again()
  make_change(edit @logbook)
  write()
}

// A visit leaves damaged text where it is, so that the notice comes back after a reload.
pub fn note_visit(town: TownNumber) {
  read_again()
  @logbook.last_visited = town
  if @is_whole or @stored_text is none { write() }
}

// A game that the rules refuse is damaged too, but that only shows once its town is open.
pub fn drop_damaged_game(town: TownNumber) {
  _ = Storage.set(:local, "{key}.unread", Storage.get(:local, key))
  @logbook.note_moves(town, [])
  @is_whole = false
  @is_damage_shown = true
}

pub fn hide_damage() { @is_damage_shown = false }

fn write() {
  @slot.set(@logbook)
  if @slot.has_failed { return }
  @stored = @logbook
  @stored_text = Storage.get(:local, key)
  @is_whole = true
}
