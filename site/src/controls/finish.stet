import icons { Icon }
import ../coast/coast { TownNumber, name_of }
import ../coast/logbook { Score }
import ../state/going_back
import ../state/saves

pub view Finish(number: TownNumber, score: Score) {
  live over = score.releases - score.par

  <section class="finish" aria-label="Result">
    <Stars count={score.stars()}/>
    if not saves.is_saved(number, score) {
      <div class="alert warning" role="alert">"These stars couldn't be saved on this device."</div>
    }
    <h2>
      if @over == 0 { "Right on par" } else { "{@over} over par" }
    </h2>
    <p>
      "That took {score.releases} releases"
      if @over == 0 {
        ", and it can't be done in fewer."
      } else {
        ". It can be done in {score.par}."
      }
    </p>
    <div class="row">
      if TownNumber.of(number + 1) is some(next) {
        <a class="button primary" href="?town={next}" autofocus>"On to {name_of(next)}"</a>
      }
      <button on.click={going_back.start_over()}>"Play again"</button>
    </div>
  </section>
}

pub view Stars(count: Int) {
  <span class="stars" role="img" aria-label="{count} of 3 stars">
    for star in 1..=3 {
      <span class.earned={star <= count}><Icon name={icons.star}/></span>
    }
  </span>
}
