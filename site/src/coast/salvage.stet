// Reading what's left of a damaged logbook.
import json { Json }
import ../rules/town { Move }
import ./coast { TownNumber }
import ./logbook { Logbook, Score }

// Each score and each game is kept whole or not at all. Text that isn't JSON yields nothing.
pub fn salvage(text: Str) -> Logbook {
  options = json.Options { allow_duplicates: true, keep_deeper_raw: true }
  saved = json.parse_with(text, options) catch _ { return Logbook {} }
  gather(
    TownNumber.of(saved.at("last_visited").as_int() else 0) else 1,
    readable_items<(TownNumber, Score)>(saved, "bests"),
    readable_items<(TownNumber, List<Move>)>(saved, "unfinished"),
  )
}

fn readable_items<T: Json + Owned>(saved: json.Doc, name: Str) -> List<T> {
  var found = List<T>()
  for member in saved.root().as_object() else json.no_members {
    if member.name != name { continue }
    for item in member.value.as_list() else json.no_items {
      if json.try_decode<T>(item.json()) is some(entry) { found.push(entry) }
    }
  }

  found
}

// A town that's listed twice keeps its better score, and its first game.
fn gather(
  last_visited: TownNumber,
  scores: [(TownNumber, Score)],
  games: [(TownNumber, List<Move>)],
) -> Logbook {
  claim every (town, score) in scores {
    result.bests.get(town) is some(best) and best.releases <= score.releases
  }

  claim every (town, _) in games { result.unfinished.has(town) }

  // Nothing is made up.
  claim every town, best in result.bests { scores.has((town, best)) }
  claim every town, moves in result.unfinished { games.has((town, moves)) }

  var logbook = Logbook { last_visited }
  for (town, score) in scores { logbook.note_score(town, score) }
  for (town, moves) in games {
    if not logbook.unfinished.has(town) { logbook.unfinished[town] = moves }
  }

  logbook
}
