// Undo, Call back and Start over. Going back jumps to an earlier game, and saves that.
import ../rules/town { Move }
import ./call_back { called_back, latest_release }
import ./game
import ./history { undone }
import ./saved_game
import ./selection

pub live can_undo = not game.moves.is_empty() or game.erased is not none
pub live can_call_back = latest_release(game.moves) is not none

pub fn undo() { go_back_to(game.erased else undone(game.moves)) }

pub fn call_back() {
  release = latest_release(game.moves) else return
  selection.choose(game.moves[release].line())
  go_back_to(called_back((game.puzzle else return).start, game.moves, release))
}

pub fn start_over() {
  unfinished = if game.final_score() is none { some(game.moves) } else { none }
  go_back_to([], erased: unfinished)
}

pub fn go_back_to(take kept: List<Move>, take erased: List<Move>? = none) {
  game.jump_to(kept, erased: erased)
  saved_game.save()
}
