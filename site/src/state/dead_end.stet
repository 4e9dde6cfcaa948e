// Whether the town can still be finished, and what's to blame if it can't. This follows the
// picture, so as not to spoil a ride.
import worker
import ../rules/town { Town }
import ../search/culprit { Culprit, culprit_of }
import ../search/plan { solve }
import ./game
import ./history { first_turns }

// Pouring can always be reversed, so only a release calls for another search.
live shown_releases = game.shown_town?.releases else 0
live judged: Town? = game.puzzle?.start.after(first_turns(game.moves, @shown_releases))
pub live is_reached = @judged is some(judged) and solve(judged) is none

// It's none until it has been worked out.
pub var culprit: Culprit? = none

// This can take more than half a second, so it's kept away from the player's moves.
task find_culprit {
  restart on @judged

  @culprit = none
  if @is_reached and @judged is some(stuck) {
    @culprit = await worker.run(() => culprit_of(stuck)) else culprit_of(stuck)
  }
}
