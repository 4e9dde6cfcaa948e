// The game in this tab. It keeps the moves that were made, and the town follows from them.
import router
import storage
import tab
import worker
import ../coast/coast { TownNumber }
import ../coast/generator { Puzzle, generate }
import ../coast/logbook { Score }
import ../picture/motion { Motion }
import ../rules/town { Move, Town }
import ./call_back { called_back, latest_release }
import ./dead_end
import ./history { back_to_safety, undone }
import ./reel
import ./saves
import ./selection
import ./sounds

pub var puzzle: Puzzle? = none
pub var moves: List<Move> = []

// This goes up at each release and each jump, and never repeats. What only holds until then, such
// as a hint, notes the turn that it's for, and so doesn't have to be cleared from here.
pub var turn = 0

// The game that Start over put away, for as long as Undo can bring it back.
var erased: List<Move>? = none
pub live can_undo = not @moves.is_empty() or @erased is not none
pub live can_call_back = latest_release(@moves) is not none

// The last move that was tried, if the rules refused it.
pub var refused: Move? = none

// A game that couldn't be saved is only in this tab, so it doesn't give way to another tab's.
var has_unsaved_moves = false

pub live town: Town? = @puzzle?.start.after(@moves)

// While a town loads, there's no game to act on.
tested claim @town is not none or @moves.is_empty()

// The town as the picture last showed it at rest. What would spoil a ride follows this one.
pub live shown_town: Town? = if reel.showing is some(motion) { motion.before } else { @town }
pub live shown_home = @shown_town?.riders.count(rider => rider.is_home()) else 0

// The score appears once the picture has shown the last rider home.
pub live score: Score? = if reel.showing is none { final_score() } else { none }

live other_tabs = storage.watch(saves.key, on.outside_change: catch_up())

// The address names the town, so that it can be shared.
live addressed = TownNumber.of(router.query("town")?.to_int() else 0)

task open_town {
  restart on @addressed

  number = @addressed else {
    saves.read_again()
    router.replace("?town={saves.logbook.last_visited}")
    return
  }

  @puzzle = none
  selection.choose(0)
  jump_to([])
  saves.note_visit(number)
  made = await worker.run(() => generate(number)) else generate(number)
  @puzzle = made
  jump_to(saves.load_game(made) else [])
}

// A town has one game, whichever tab it's played in. A tab that fell behind would save its old
// moves over the newer ones.
fn catch_up() {
  opened = @puzzle else return saves.read_again()
  (known, best) = (saves.logbook.game(opened.number), saves.logbook.bests.get(opened.number))
  saves.read_again()

  // The game in play outlasts its saved copy being erased or damaged.
  latest = saves.load_game(opened) else return
  if latest != known and not @has_unsaved_moves { jump_to(latest) }

  // A tab that slept through a whole game finds only its score.
  if saves.logbook.bests.get(opened.number) != best {
    @erased = none
    selection.close_preview()
  }
}

// A browser may freeze a hidden tab, which then misses what the others save.
task read_when_shown {
  run while tab.visible

  catch_up()
}

task celebrate {
  run while @score is not none

  sounds.celebrate()
}

// A move that was refused during the ride mustn't hide the warning that follows it.
task make_way_for_warning {
  run while dead_end.is_reached

  @refused = none
}

// A double click mustn't spend two releases. After any other move, a second one is meant.
pub fn is_just_released(line: Size) -> Bool {
  @moves.last() == Move.release(line) and reel.is_rolling(line)
}

// Returns whether the move was made.
pub fn play(move: Move) -> ignorable Bool {
  before = @town else return false
  if before.is_everyone_home() { return false }
  if move is :release(line) and is_just_released(line) { return false }
  selection.choose(move.line())
  after = before.after([move]) else {
    @refused = move
    sounds.refuse()
    return false
  }

  @refused = none
  if move is :release(_) { @turn += 1 }
  @erased = none
  @moves.push(move)
  reel.show(Motion { before, move, after })
  sounds.announce(move, after.lines[move.line()].water)
  saves.hide_damage()
  save()
  true
}

// Fills or drains a line's upper car until it has this many buckets, or can't go on.
pub fn set_tank(line: Size, buckets: Int) {
  water = (@town else return).lines[line].water
  move: Move = if water < buckets { :fill(line) } else { :drain(line) }
  for _ in 0..(buckets - water).abs() {
    if not play(move) { return }
  }
}

pub fn forget_refusal() { @refused = none }

pub fn dismiss_damage() {
  saves.hide_damage()
  save()
}

pub fn undo() { go_back_to(@erased else undone(@moves)) }

pub fn call_back() {
  release = latest_release(@moves) else return
  selection.choose(@moves[release].line())
  go_back_to(called_back((@puzzle else return).start, @moves, release))
}

pub fn start_over() {
  unfinished = if final_score() is none { some(@moves) } else { none }
  go_back_to([])
  @erased = unfinished
}

pub fn leave_dead_end() {
  go_back_to(back_to_safety((@puzzle else return).start, @moves))
}

fn go_back_to(take kept: List<Move>) {
  jump_to(kept)
  save()
}

fn jump_to(take kept: List<Move>) {
  @moves = kept
  @erased = none
  @refused = none
  @has_unsaved_moves = false
  @turn += 1
  reel.cut()
}

fn final_score() -> Score? {
  end = try @town
  if not end.is_everyone_home() { return none }
  Score { releases: end.releases, par: (try @puzzle).par }
}

fn save() {
  (number, played) = ((@puzzle else return).number, @moves)
  is_saved = if final_score() is some(earned) {
    saves.change(it => it.note_finish(number, earned))
  } else {
    saves.change(it => it.note_moves(number, played))
  }

  @has_unsaved_moves = not is_saved and saves.logbook.unfinished.has(number)
}
