// The game in this tab. It keeps the moves that were made, and the town follows from them.
import router
import worker
import ../coast/coast { TownNumber }
import ../coast/generator { Puzzle, generate }
import ../picture/motion { Motion }
import ../rules/town { Move, Town }
import ../search/plan { Plan, solve }
import ./history { back_to_safety, undone }
import ./reel

pub var puzzle: Puzzle? = none
pub var moves: List<Move> = []

// The last move that was tried, if the rules refused it.
pub var refused: Move? = none

// A hint lasts until the next release.
var wants_hint = false

pub live town: Town? = @puzzle?.start.after(@moves)

live best_plan: Plan? = if @town is some(town) { solve(town) } else { none }
pub live is_dead_end = @town is not none and @best_plan is none
pub live hint: Plan? = if @wants_hint { @best_plan } else { none }

// The address names the town, so that it can be shared.
live addressed = TownNumber.of(router.query("town")?.to_int() else 0)

task open_town {
  restart on @addressed

  number = @addressed else 1
  @puzzle = none
  rewind_to([])
  @puzzle = await worker.run(() => generate(number)) else generate(number)
}

// Returns whether the move was made.
pub fn play(move: Move) -> ignorable Bool {
  before = @town else return false
  if before.is_everyone_home() { return false }

  // A double click mustn't spend two releases.
  if move is :release(line) and reel.is_rolling(line) { return false }
  after = before.after([move]) else {
    @refused = move
    return false
  }

  @refused = none
  if move is :release(_) { @wants_hint = false }
  @moves.push(move)
  reel.show(Motion { before, move, after })
  true
}

// Fills or drains a line's upper car until it has this many buckets, or can't go on.
pub fn set_tank(line: Size, buckets: Int) {
  water = (@town else return).lines[line].water
  move: Move = if water < buckets { :fill(line) } else { :drain(line) }
  for _ in 0..(buckets - water).abs() {
    if not play(move) { return }
  }
}

pub fn ask_for_hint() {
  @wants_hint = true
  @refused = none
}

pub fn undo() { rewind_to(undone(@moves)) }

pub fn start_over() { rewind_to([]) }

pub fn leave_dead_end() {
  rewind_to(back_to_safety((@puzzle else return).start, @moves))
}

fn rewind_to(take earlier: List<Move>) {
  @moves = earlier
  @refused = none
  @wants_hint = false
  reel.cut()
}
