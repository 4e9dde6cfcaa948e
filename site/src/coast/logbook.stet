// What a player has done along the coast. It's kept in their browser.
import json { Json }
import ../rules/town { Move }
import ./coast { TownNumber }

pub data Score { releases: Int, par: Int }
pub Score is Json

pub fn Score.stars(self) -> Int {
  if @releases <= @par { 3 } else if @releases == @par + 1 { 2 } else { 1 }
}

pub data Logbook {
  last_visited: TownNumber = 1,
  bests: Map<TownNumber, Score> = Map(),
  unfinished: Map<TownNumber, List<Move>> = Map(),
}

pub Logbook is Json

pub fn Logbook.towns_played(self) -> List<TownNumber> {
  (@bests.keys() + @unfinished.keys().filter(town => not @bests.has(town))).sorted()
}

// The moves of a town's unfinished game, of which there may be none.
pub fn Logbook.game(self, town: TownNumber) -> List<Move> { @unfinished.get(town) else [] }

pub fn Logbook.note_moves(edit self, town: TownNumber, moves: [Move]) {
  claim if moves.is_empty() {
    not @unfinished.has(town)
  } else {
    @unfinished.get(town) is some(kept) and kept == moves
  }

  // No score is touched, and nor is another town's game.
  claim identical(self, Logbook { ..old self, unfinished: @unfinished })
  claim every other: TownNumber {
    other == town or @unfinished.get(other) == (old @unfinished).get(other)
  }

  if moves.is_empty() { @unfinished.swap_remove(town) } else { @unfinished[town] = moves }
}

pub fn Logbook.note_finish(edit self, town: TownNumber, score: Score) {
  claim @bests.get(town) is some(best) and best.releases <= score.releases

  // Playing again never costs anyone a better score, here or in another town.
  claim every number, was in old @bests {
    @bests.get(number) is some(best) and best.releases <= was.releases
  }

  // The best is a score that was really made, and only this town's game is put away.
  claim @bests.get(town) == score or @bests.get(town) == (old @bests).get(town)
  claim not @unfinished.has(town) and @last_visited == old @last_visited
  claim every other: TownNumber {
    other == town
      or (@bests.get(other) == (old @bests).get(other)
        and @unfinished.get(other) == (old @unfinished).get(other))
  }

  @unfinished.swap_remove(town)
  @note_score(town, score)
}

internal fn Logbook.note_score(edit self, town: TownNumber, score: Score) {
  if @bests.get(town) is some(best) and best.releases <= score.releases { return }
  @bests[town] = score
}

// A tab changed `before` into `after`, and couldn't save that. This makes the same changes to what
// other tabs have saved since.
pub fn Logbook.with_changes(self, before: Logbook, after: Logbook) -> Logbook {
  // No score is lost or worsened, whether it was saved or not, and none is made up.
  claim every town, saved in @bests {
    result.bests.get(town) is some(best) and best.releases <= saved.releases
  }

  claim every town, made in after.bests {
    before.bests.get(town) == made
      or (result.bests.get(town) is some(best) and best.releases <= made.releases)
  }

  claim every town, best in result.bests {
    @bests.get(town) == best or after.bests.get(town) == best
  }

  // A game that another tab has changed stays as that tab left it. The rest are this tab's.
  claim every town: TownNumber {
    result.game(town)
      == if @game(town) == before.game(town) { after.game(town) } else { @game(town) }
  }

  var merged = self
  if @last_visited == before.last_visited { merged.last_visited = after.last_visited }
  for town, score in after.bests {
    if before.bests.get(town) != score { merged.note_score(town, score) }
  }

  begun = before.unfinished.keys() + after.unfinished.keys()
  for done, town in begun {
    invariant every other: TownNumber {
      is_taken = begun[..done].has(other) and @game(other) == before.game(other)
      merged.game(other) == if is_taken { after.game(other) } else { @game(other) }
    }

    if @game(town) == before.game(town) { merged.note_moves(town, after.game(town)) }
  }

  merged
}

expect [5, 6, 7, 20].map(releases => Score { releases, par: 5 }.stars()) == [3, 2, 1, 1]
