// The strip under the picture, which says what just happened or what to do.
import ../rules/town { Town }
import ../state/dead_end
import ../state/game
import ../state/hint
import ../state/player
import ./tools { Tools }
import ./words { advise, count_to_finish, explain_refusal, lesson, name_culprit }

pub view Guide(town: Town, number: Int) {
  <footer>
    <p id="guide" role="status">
      if game.shown_home == town.riders.size {
        "Everyone is home."
      } else if player.refused is some(move) and explain_refusal(town, move) is some(reason) {
        <strong>{reason}</strong>
      } else if dead_end.is_reached {
        <strong>"Not everyone can get home from here. "</strong>
        if dead_end.culprit is some(culprit) { {name_culprit(culprit)} }
      } else if hint.plan is some(plan) and advise(town, plan) is some(advice) {
        <strong>{advice}</strong>
        " {count_to_finish(town.releases, plan.turns.size)}"
      } else {
        {lesson(number, town)}
      }
    </p>
    <Tools town={town}/>
  </footer>
}
