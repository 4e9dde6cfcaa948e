// Taking back a release, and keeping the pouring. A game is its moves, so the release and all that
// followed it give way to the pouring that brings each car to the water that it should have.
import ../rules/town { Move, Town }

pub fn latest_release(moves: [Move]) -> Size? { moves.find_last_where(move => move is :release(_)) }

// The game without its latest release, which is the move at `release`.
pub fn called_back(start: Town, moves: [Move], release: Size) -> List<Move> {
  require latest_release(moves) == release

  line = moves[release].line()
  now = start.after(moves) else panic("the rules refuse the game")
  var kept: List<Move> = moves[..release]
  var town = start.after(kept) else panic("the rules refuse the game")
  while next_pour(town, now, line) is some(move) {
    if not town.make(move) { panic("the rules refuse a pour that they allowed") }
    kept.push(move)
  }

  kept
}

// A bucket that brings another line's car nearer to what it holds `now`. Two cars may share a
// cistern, so one that can't be poured yet may be once its neighbor's has.
fn next_pour(town: Town, now: Town, called: Size) -> Move? {
  for index, line in town.lines {
    wanted = now.lines[index].water
    if index == called or line.water == wanted { continue }
    move: Move = if line.water < wanted { :fill(index) } else { :drain(index) }
    if town.refusal(move) is none { return move }
  }

  none
}
