// A dialog for choosing a town.
import icons { Icon }
import widgets/dialog
import ../coast/coast {
  Stretch, TownNumber, last_charted, last_town, name_of, town_of_the_day, towns_per_stretch,
}
import ../state/game
import ../state/saves
import ./finish { Stars }

pub view Chart(on.close) {
  var today = town_of_the_day(Clock.now())
  var surprise = last_charted + 1 + Random.below(last_town - last_charted)
  live stars = saves.logbook.bests.values().sum(best => best.stars())
  live beyond = saves.logbook.towns_played().filter(number => number > last_charted)

  <dialog.Dialog class="chart" aria-label="The coast" on.close={on.close()}>
    <header>
      <h2>"The coast"</h2>
      <span class="muted">{@stars.with_noun("star", "stars")}</span>
      <button class="ghost icon" aria-label="Close" on.click={on.close()}>
        <Icon name={icons.x}/>
      </button>
    </header>
    if not saves.unsaved_bests.is_empty() {
      <p class="alert warning">"Some of these stars couldn't be saved on this device."</p>
    }
    for stretch in Stretch.all {
      <section>
        <h3>{stretch.title}<small>{stretch.summary()}</small></h3>
        <div class="towns">
          for offset in 0..towns_per_stretch {
            <TownLink number={stretch.first + offset} on.pick={on.close()}/>
          }
        </div>
      </section>
    }
    <section>
      <h3>"Beyond"<small>"{last_town - last_charted} more large towns"</small></h3>
      <div class="towns">
        <a class="button primary" href="?town={@today}" on.click={on.close()}>"Today's town"</a>
        <a class="button" href="?town={@surprise}" on.click={on.close()}>"Surprise me"</a>
        for number in @beyond { <TownLink number={number} on.pick={on.close()}/> }
      </div>
    </section>
  </dialog.Dialog>
}

view TownLink(number: TownNumber, on.pick) {
  <a
    class="town"
    id="town-{number}"
    href="?town={number}"
    aria-current={if game.puzzle?.number == number { "page" }}
    on.click={on.pick()}
  >
    <small>{number}<Stars count={saves.logbook.bests.get(number)?.stars() else 0}/></small>
    <b>{name_of(number)}</b>
    if saves.unsaved_bests.has(number) { <span class="badge warning">"Not saved"</span> }
  </a>
}
