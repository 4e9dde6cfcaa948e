import browser
import icons { Icon }
import site
import widgets/shortcuts
import ./coast/coast { name_of, stretch_of }
import ./coast/generator { Puzzle }
import ./controls/chart { Chart }
import ./controls/damage_notice { DamageNotice }
import ./controls/finish { Finish }
import ./controls/guide { Guide }
import ./controls/help { Basics, Help }
import ./controls/keys
import ./controls/late_presses
import ./controls/ledger { Ledger }
import ./controls/lines { Lines }
import ./controls/queue { Queue }
import ./controls/words { describe_terrace }
import ./picture/scene { Scene }
import ./rules/town { Town }
import ./state/dead_end
import ./state/game
import ./state/player
import ./state/reel
import ./state/saves
import ./state/selection

const config = site.Config { base: "./" }

var is_chart_open = false
var is_help_open = false
var listener = shortcuts.Listener()

live commands = if game.town is some(town) { keys.commands_for(town.lines.size) } else { [] }

view Page() {
  <div
    class="app"
    on.keydown={if @listener.press(event, @commands) is some(order) { keys.obey(order) }}
  >
    <header>
      <h1>"Water Trams " <i>"on the Cliff"</i></h1>
      <button on.click={@is_chart_open = true}><Icon name={icons.map}/><span>"Towns"</span></button>
      <button on.click={@is_help_open = true}>
        <Icon name={icons.circle_question_mark}/><span>"How to play"</span>
      </button>
      <button aria-pressed={not saves.is_muted} on.click={saves.toggle_sound()}>
        <Icon name={if saves.is_muted { icons.volume_x } else { icons.volume_2 }}/>
        <span>"Sound"</span>
      </button>
    </header>
    if @is_help_open { <Help on.close={@is_help_open = false}/> }
    if @is_chart_open { <Chart on.close={@is_chart_open = false}/> }
    if game.puzzle is some(puzzle) and game.town is some(town) {
      <Game key={puzzle.number} puzzle={puzzle} town={town}/>
    } else {
      <main class="loading" aria-busy="true"><p>"Laying the tracks…"</p></main>
    }
  </div>
}

view Game(puzzle: Puzzle, town: Town) {
  <main
    class="game"
    class.previewing={selection.previewed is not none}
    on.mount={late_presses.drop_those_from_loading(element)}
  >
    <div class="stage">
      <Scene
        town={town}
        motion={reel.showing}
        preview={selection.preview}
        culprit={dead_end.culprit}
        seed={puzzle.number}
        is_festive={game.shown_score?.releases == puzzle.par}
        on.move={player.play(value)}
      />
      <ol id="terraces" class="sr-only" aria-label="Terraces">
        for terrace in 0..town.cisterns.size { <li>{describe_terrace(town, terrace)}</li> }
      </ol>
      if saves.is_damage_shown { <DamageNotice/> }
    </div>
    <Guide town={town} number={puzzle.number}/>
    <aside aria-label="Controls" tabindex="-1" class.crowded={town.lines.size > 5}>
      <Tally puzzle={puzzle} town={town}/>
      <Ledger town={town}/>
      if game.shown_score is some(score) {
        <Finish number={puzzle.number} score={score}/>
      } else {
        for terrace in reverse 0..town.cisterns.size { <Queue town={town} terrace={terrace}/> }
        <Lines town={town}/>
        if stretch_of(puzzle.number) == :coves { <Basics/> }
      }
    </aside>
  </main>
}

view Tally(puzzle: Puzzle, town: Town) {
  <div class="tally">
    <hgroup>
      <p>"Town {puzzle.number} · {stretch_of(puzzle.number).title}"</p>
      <h2>{name_of(puzzle.number)}</h2>
    </hgroup>
    <dl>
      <div>
        <dt>"Home"</dt>
        <dd>"{game.shown_home}/{town.riders.size}"</dd>
      </div>
      <div><dt>"Releases"</dt><dd class.over={town.releases > puzzle.par}>{town.releases}</dd></div>
      <div><dt>"Par"</dt><dd>{puzzle.par}</dd></div>
    </dl>
  </div>
}
