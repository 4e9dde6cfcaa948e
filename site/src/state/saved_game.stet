// When the game in this tab is loaded, saved and replaced.
//
// It's loaded when the address names a town, and saved after each move and each way of going back.
// A town has one game, so this one is replaced when another tab saves a different one. That doesn't
// happen if this tab has moves that it couldn't save, or if the saved game is erased or damaged.
import router
import storage
import tab
import worker
import ../coast/coast { TownNumber }
import ../coast/generator { generate }
import ./game
import ./saves
import ./selection

// Whether the latest save failed, and so left an unfinished game that's only in this tab.
var has_unsaved_moves = false

// The address names the town, so that it can be shared.
live addressed = TownNumber.of(router.query("town")?.to_int() else 0)

task open_town {
  restart on @addressed

  number = @addressed else {
    saves.read_again()
    router.replace("?town={saves.logbook.last_visited}")
    return
  }

  game.close()
  selection.choose(0)
  @has_unsaved_moves = false
  saves.note_visit(number)
  puzzle = await worker.run(() => generate(number)) else generate(number)
  game.open(puzzle, saves.load_game(puzzle) else [])
}

pub fn save() {
  (number, moves) = ((game.puzzle else return).number, game.moves)
  is_saved = if game.final_score() is some(score) {
    saves.change(it => it.note_finish(number, score))
  } else {
    saves.change(it => it.note_moves(number, moves))
  }

  @has_unsaved_moves = not is_saved and saves.logbook.unfinished.has(number)
}

// Saving writes over the damage, so its notice doesn't come back after a reload.
pub fn dismiss_damage() {
  saves.hide_damage()
  save()
}

live other_tabs = storage.watch(saves.key, on.outside_change: catch_up())

// A browser may freeze a hidden tab, which then misses what the others save.
task catch_up_when_shown {
  run while tab.visible

  catch_up()
}

// A tab that fell behind would save its old moves over the newer ones.
fn catch_up() {
  puzzle = game.puzzle else return saves.read_again()
  (known, best) = (saves.logbook.game(puzzle.number), saves.logbook.bests.get(puzzle.number))
  saves.read_again()
  latest = saves.load_game(puzzle) else return
  if latest != known and not @has_unsaved_moves { game.jump_to(latest) }

  // A tab that slept through a whole game finds only its score.
  if saves.logbook.bests.get(puzzle.number) != best {
    game.forget_erased()
    selection.close_preview()
  }
}
