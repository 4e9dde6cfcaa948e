// The logbook that the browser keeps for all of its tabs.
import json
import storage
import ../coast/logbook { Logbook }

pub const key = "water-trams"

// The slot writes the logbook, and shows the notice if it can't. It's not used for reading, since
// it takes nothing from other tabs after a save has failed.
live slot = storage.slot(key, Logbook {})
pub live has_failed = @slot.has_failed

// What the browser held when this tab last read or wrote it.
var stored = Logbook {}

// The same, with any changes that couldn't be saved.
pub var logbook = Logbook {}

// Whether the last read found a logbook, and all of it could be read.
pub var is_whole = false

pub fn read_again() {
  found = json.try_decode<Logbook>(Storage.get(:local, key) else "")
  @is_whole = found is not none
  newest = found else Logbook {}
  @logbook = newest.with_changes(@stored, @logbook)
  @stored = newest
}

// Saves this change, and any that couldn't be saved before, on top of what other tabs have saved.
pub fn change(make_change: fn(edit Logbook)) {
  read_again()
  make_change(edit @logbook)
  @slot.set(@logbook)
  if not @slot.has_failed { @stored = @logbook }
}
