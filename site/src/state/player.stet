// Making the player's moves, and what's heard and said of them.
import ../picture/motion { Motion }
import ../rules/town { Move }
import ./dead_end
import ./game
import ./reel
import ./saved_game
import ./saves
import ./selection
import ./sounds

data Attempt { move: Move, turn: Int }
var last_refused: Attempt? = none

// The last move that was tried in this turn, if the rules refused it.
pub live refused: Move? = if @last_refused?.turn == game.turn { @last_refused?.move } else { none }

pub fn forget_refusal() { @last_refused = none }

// A double click mustn't spend two releases. After any other move, a second one is meant.
pub fn is_just_released(line: Size) -> Bool {
  game.moves.last() == Move.release(line) and reel.is_rolling(line)
}

// Returns whether the move was made.
pub fn play(move: Move) -> ignorable Bool {
  before = game.town else return false
  if before.is_everyone_home() { return false }
  if move is :release(line) and is_just_released(line) { return false }
  selection.choose(move.line())
  after = before.after([move]) else {
    @last_refused = Attempt { move, turn: game.turn }
    sounds.refuse()
    return false
  }

  forget_refusal()
  game.add(Motion { before, move, after })
  sounds.announce(move, after.lines[move.line()].water)
  saves.hide_damage()
  saved_game.save()
  true
}

// Fills or drains a line's upper car until it has this many buckets, or can't go on.
pub fn set_tank(line: Size, buckets: Int) {
  water = (game.town else return).lines[line].water
  move: Move = if water < buckets { :fill(line) } else { :drain(line) }
  for _ in 0..(buckets - water).abs() {
    if not play(move) { return }
  }
}

// A move that was refused during the ride mustn't hide the warning that follows it.
task make_way_for_warning {
  run while dead_end.is_reached

  forget_refusal()
}

task celebrate {
  run while game.shown_score is not none

  sounds.celebrate()
}
