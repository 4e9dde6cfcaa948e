// The hint, which follows the player's pouring until the end of the turn that it was asked for in.
import ../search/plan { Plan, solve }
import ./game
import ./player
import ./selection

var asked_in_turn: Int? = none
live is_wanted = @asked_in_turn == game.turn

// No hint is left over while a town loads.
tested claim game.town is not none or not @is_wanted

// A live value is only worked out if it's read, so there's no search until a hint is wanted.
live best_plan: Plan? = if game.town is some(town) { solve(town) } else { none }
pub live plan: Plan? = if @is_wanted { @best_plan } else { none }
pub live line: Size? = @plan?.moves.first()?.line()

pub fn ask() {
  @asked_in_turn = game.turn
  player.forget_refusal()
  bring_up_card()
}

task follow_line {
  restart on @line

  bring_up_card()
}

fn bring_up_card() { selection.choose(@line else return) }
