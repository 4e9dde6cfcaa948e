// Going back through the moves of a game.
import ../rules/town { Move, Town }
import ../search/plan { solve }

// Takes back any pouring since the last release. If there's none, it takes back that release, with
// the pouring that led up to it.
pub fn undone(moves: [Move]) -> List<Move> {
  if moves.is_empty() { return [] }
  release = moves[..moves.size - 1].find_last_where(move => move is :release(_)) else return []
  moves[..release + 1]
}

// Takes back as little as it can to reach a town in which everyone can still get home.
pub fn back_to_safety(start: Town, moves: [Move]) -> List<Move> {
  var kept: List<Move> = moves
  while not kept.is_empty() {
    if start.after(kept) is some(town) and solve(town) is not none { break }
    kept = undone(kept)
  }

  kept
}
