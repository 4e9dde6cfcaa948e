// The game in this tab. It keeps the moves that were made, and the town follows from them.
import ../coast/generator { Puzzle }
import ../coast/logbook { Score }
import ../picture/motion { Motion }
import ../rules/town { Move, Town }
import ./reel

pub var puzzle: Puzzle? = none
pub var moves: List<Move> = []

// While a town loads, there's no game to act on.
tested claim @town is not none or @moves.is_empty()

// This goes up at each release and each jump, and never repeats. What only holds until then, such
// as a hint, notes the turn that it's for, and so doesn't have to be cleared from here.
pub var turn = 0

// The game that Start over put away, for as long as Undo can bring it back.
pub var erased: List<Move>? = none

pub live town: Town? = @puzzle?.start.after(@moves)

// The town as the picture last showed it at rest. What would spoil a ride follows this one.
pub live shown_town: Town? = if reel.showing is some(motion) { motion.before } else { @town }
pub live shown_home = @shown_town?.riders.count(rider => rider.is_home()) else 0

// The score appears once the picture has shown the last rider home.
pub live shown_score: Score? = if reel.showing is none { final_score() } else { none }

pub fn final_score() -> Score? {
  end = try @town
  if not end.is_everyone_home() { return none }
  Score { releases: end.releases, par: (try @puzzle).par }
}

pub fn open(take puzzle: Puzzle, take moves: List<Move>) {
  @puzzle = puzzle
  jump_to(moves)
}

pub fn close() {
  @puzzle = none
  jump_to([])
}

// Adds a move that the rules have allowed, and has the picture play it.
pub fn add(take motion: Motion) {
  @moves.push(motion.move)
  @erased = none
  if motion.move is :release(_) { @turn += 1 }
  reel.show(motion)
}

// Puts these moves in place of the game's, and has the picture show their end at once.
pub fn jump_to(take moves: List<Move>, take erased: List<Move>? = none) {
  @moves = moves
  @erased = erased
  @turn += 1
  reel.cut()
}

pub fn forget_erased() { @erased = none }
