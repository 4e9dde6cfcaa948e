import icons { Icon }
import site
import ./coast/coast { name_of, stretch_of }
import ./coast/generator { Puzzle }
import ./controls/chart { Chart }
import ./controls/finish { Finish }
import ./controls/guide { Guide }
import ./controls/ledger { Ledger }
import ./controls/line_card { LineCard }
import ./picture/scene { Scene }
import ./rules/town { Town }
import ./state/game
import ./state/reel

const config = site.Config { base: "./" }

var is_chart_open = false

view Page() {
  <div class="app">
    <header>
      <h1>"Water Trams " <i>"on the Cliff"</i></h1>
      <button on.click={@is_chart_open = true}><Icon name={icons.map}/>"Towns"</button>
    </header>
    if @is_chart_open { <Chart on.close={@is_chart_open = false}/> }
    if game.puzzle is some(puzzle) and game.town is some(town) {
      <Game key={puzzle.number} puzzle={puzzle} town={town}/>
    } else {
      <main class="loading" aria-busy="true"><p>"Laying the tracks…"</p></main>
    }
  </div>
}

view Game(puzzle: Puzzle, town: Town) {
  <main class="game">
    <div class="stage">
      <Scene town={town} motion={reel.showing} seed={puzzle.number} on.move={game.play(value)}/>
    </div>
    <Guide town={town} number={puzzle.number}/>
    <aside aria-label="Controls" tabindex="-1">
      <Tally puzzle={puzzle} town={town}/>
      <Ledger town={town}/>
      if game.score is some(score) {
        <Finish number={puzzle.number} score={score}/>
      } else {
        for index in 0..town.lines.size { <LineCard town={town} index={index}/> }
      }
    </aside>
  </main>
}

view Tally(puzzle: Puzzle, town: Town) {
  <div class="tally">
    <hgroup>
      <p>"Town {puzzle.number} · {stretch_of(puzzle.number).title}"</p>
      <h2>{name_of(puzzle.number)}</h2>
    </hgroup>
    <dl>
      <div>
        <dt>"Home"</dt>
        <dd>"{town.riders.count(rider => rider.is_home())}/{town.riders.size}"</dd>
      </div>
      <div><dt>"Releases"</dt><dd class.over={town.releases > puzzle.par}>{town.releases}</dd></div>
      <div><dt>"Par"</dt><dd>{puzzle.par}</dd></div>
    </dl>
  </div>
}
