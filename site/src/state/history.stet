// Going back through the moves of a game.
import ../rules/town { Move, Town }
import ../search/plan { solve }

// Takes back any pouring since the last release. If there's none, it takes back that release, with
// the pouring that led up to it.
pub fn undone(moves: [Move]) -> List<Move> {
  claim result.size < max(1, moves.size) and result == moves[..result.size]
  claim result.last() is none | some(:release(_))
  claim every i in result.size..moves.size - 1 { moves[i] is not :release(_) }

  if moves.is_empty() { return [] }
  release = moves[..moves.size - 1].find_last_where(move => move is :release(_)) else return []
  moves[..release + 1]
}

// The moves as far as this many releases, without any pouring that follows.
pub fn first_turns(moves: [Move], releases: Int) -> List<Move> {
  var made = 0
  for done, move in moves {
    if made == releases { return moves[..done] }
    if move is :release(_) { made += 1 }
  }

  moves
}

spec fn can_go_on(start: Town, moves: [Move]) -> Bool {
  start.played(moves) is some(town) and any rest: List<Move> { town.is_finished_by(rest) }
}

// Takes back as little as it can to reach a town in which everyone can still get home.
pub fn rewound(start: Town, moves: [Move]) -> List<Move> {
  claim result.size <= moves.size and result == moves[..result.size]
  claim result.is_empty() or can_go_on(start, result)

  // It never takes back a turn that could have been kept.
  claim every size in result.size + 1..=moves.size {
    if size == moves.size or moves[size - 1] is :release(_) { not can_go_on(start, moves[..size]) }
  }

  var kept: List<Move> = moves
  while not kept.is_empty() {
    if start.after(kept) is some(town) and solve(town) is not none { break }
    kept = undone(kept)
  }

  kept
}
