// The strip under the picture, which says what just happened or what to do.
import browser
import icons { Icon }
import ../rules/town { Town }
import ../state/dead_end
import ../state/game
import ../state/going_back
import ../state/hint
import ../state/player
import ./late_presses
import ./words { advise, count_to_finish, explain_refusal, lesson, name_culprit }

pub view Guide(town: Town, number: Int) {
  <footer>
    <p id="guide" role="status">
      if game.shown_home == town.riders.size {
        "Everyone is home."
      } else if player.refused is some(move) and explain_refusal(town, move) is some(reason) {
        <strong>{reason}</strong>
      } else if dead_end.is_reached {
        <strong>"Not everyone can get home from here. "</strong>
        if dead_end.culprit is some(culprit) { {name_culprit(culprit)} }
      } else if hint.plan is some(plan) and advise(town, plan) is some(advice) {
        <strong>{advice}</strong>
        " {count_to_finish(town.releases, plan.turns.size)}"
      } else {
        {lesson(number, town.releases, town.would_move(0))}
      }
    </p>
    <div class="tools" on.mount={late_presses.drop_those_from_rewinding(element)}>
      <button disabled={not going_back.can_undo} on.click={going_back.undo()}>
        <Icon name={icons.undo_2}/>"Undo"
      </button>
      <button disabled={not going_back.can_call_back} on.click={going_back.call_back()}>
        <Icon name={icons.arrow_up_from_line}/>"Call back"
      </button>
      <button disabled={game.moves.is_empty()} on.click={going_back.start_over()}>
        <Icon name={icons.rotate_ccw}/>"Start over"
      </button>
      // As they're two buttons, Stet drops the rest of a double click on Rewind.
      if dead_end.is_reached {
        <button class="urgent" on.click={rewind()}><Icon name={icons.life_buoy}/>"Rewind"</button>
      } else {
        <button id="hint" disabled={town.is_everyone_home()} on.click={hint.ask()}>
          <Icon name={icons.lightbulb}/>"Hint"
        </button>
      }
    </div>
  </footer>
}

fn rewind() {
  going_back.leave_dead_end()
  late_presses.note_rewind()
  Window.focus("hint")
}
