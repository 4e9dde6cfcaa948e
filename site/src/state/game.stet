// The game in this tab. It keeps the moves that were made, and the town follows from them.
import router
import worker
import ../coast/coast { TownNumber }
import ../coast/generator { Puzzle, generate }
import ../rules/town { Move, Town }

pub var puzzle: Puzzle? = none
pub var moves: List<Move> = []

pub live town: Town? = @puzzle?.start.after(@moves)

// The address names the town, so that it can be shared.
live addressed = TownNumber.of(router.query("town")?.to_int() else 0)

task open_town {
  restart on @addressed

  number = @addressed else 1
  @puzzle = none
  @puzzle = await worker.run(() => generate(number)) else generate(number)
}
