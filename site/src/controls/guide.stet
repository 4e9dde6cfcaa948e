// The strip under the picture, which says what just happened or what to do.
import ../rules/town { Town }
import ../state/game
import ./words { explain_refusal }

pub view Guide(town: Town) {
  <footer>
    <p id="guide" role="status">
      if town.is_everyone_home() {
        "Everyone is home."
      } else if game.refused is some(move) and explain_refusal(town, move) is some(reason) {
        <span class="trouble">{reason}</span>
      } else {
        "Get every rider to the terrace whose number they wear."
      }
    </p>
  </footer>
}
