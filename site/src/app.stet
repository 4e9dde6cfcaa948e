import site
import ./picture/scene { Scene }
import ./state/game

const config = site.Config { base: "./" }

view Page() {
  <main>
    if game.puzzle is some(puzzle) and game.town is some(town) {
      <Scene town={town} seed={puzzle.number}/>
    }
  </main>
}
