// The lines that the player is looking at: the one whose card shows, and the one that's previewed.
import ../rules/preview { Preview, preview_of }
import ./game

// The line whose card shows, where there's room for only one.
pub var chosen: Size = 0

// A preview is only open during the turn that it was asked for in.
data Request { line: Size, turn: Int }
var request: Request? = none

pub live previewed: Size? = if @request?.turn == game.turn { @request?.line } else { none }

pub live preview: Preview? = if game.town is some(town) and @previewed is some(line) {
  preview_of(town, line)
} else {
  none
}

// Both lines are the open town's. While one loads, nothing is left selected from the last.
tested claim if game.town is some(town) {
  @chosen < town.lines.size and (@previewed else 0) < town.lines.size
} else {
  @chosen == 0 and @previewed is none
}

pub fn choose(line: Size) { @chosen = line }

pub fn toggle_preview(line: Size) {
  if (game.town else return).is_everyone_home() { return }
  choose(line)
  @request = if @previewed == line { none } else { Request { line, turn: game.turn } }
}

pub fn close_preview() { @request = none }
