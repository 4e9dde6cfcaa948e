// Taking back a release, and keeping the pouring. A game is its moves, so the release and all that
// followed it give way to the pouring that brings each car to the water that it should have.
import ../rules/town { Move, Town }

pub fn latest_release(moves: [Move]) -> Size? {
  claim (result is none) == every move in moves { move is not :release(_) }
  claim if result is some(at) {
    at < moves.size
      and moves[at] is :release(_)
      and every later in at + 1..moves.size { moves[later] is not :release(_) }
  }

  moves.find_last_where(move => move is :release(_))
}

// Nothing but water has moved, and that only between each cistern and the cars beside it.
spec fn is_only_poured(was: Town, now: Town) -> Bool {
  now.is_same_place(was)
    and now.riders == was.riders
    and now.sea == was.sea
    and now.releases == was.releases
    and (every i, line in was.lines { now.lines[i].is_left_car_up == line.is_left_car_up })
    and every terrace in 0..was.cisterns.size { now.stock_at(terrace) == was.stock_at(terrace) }
}

// A car has the water that it holds `now`. Or else it has stopped on the way there from what it
// held `before`, because its cistern ran dry or full.
spec fn has_kept_water(before: Town, now: Town, back: Town, index: Size) -> Bool {
  require back.is_same_place(before) and now.is_same_place(before) and index < before.lines.size

  (was, wanted, held) = (before.lines[index].water, now.lines[index].water, back.lines[index].water)
  cistern = back.cisterns[back.lines[index].top]
  held == wanted
    or (was <= held < wanted and cistern.water == 0)
    or (wanted < held <= was and cistern.water == cistern.capacity)
}

// The game without its latest release, which is the move at `release`.
pub fn called_back(start: Town, moves: [Move], release: Size) -> List<Move> {
  require latest_release(moves) == release

  // The earlier turns are as they were, and only pouring follows them.
  claim result.size >= release and result[..release] == moves[..release]
  claim every i in release..result.size { result[i] is not :release(_) }

  // The rules allow the new game. The riders, the cars, the sea and each terrace's water are as
  // they were before the release, and the released line has just the water that it set off with.
  claim start.played(moves[..release]) is some(before)
    and start.played(moves) is some(end)
    and start.played(result) is some(back)
    and is_only_poured(before, back)
    and back.releases == end.releases - 1
    and end.is_same_place(before)
    and every i, was in before.lines {
      if moves[release] == :release(i) {
        back.lines[i] == was
      } else {
        has_kept_water(before, end, back, i)
      }
    }

  line = moves[release].line()
  now = start.after(moves) else panic("the rules refuse the game")
  var kept: List<Move> = moves[..release]
  var town = start.after(kept) else panic("the rules refuse the game")
  spec first = town
  while next_pour(town, now, line) is some(move) {
    invariant start.played(kept) == town and is_only_poured(first, town)
    invariant every i, car in town.lines {
      (was, wanted) = (first.lines[i].water, now.lines[i].water)
      if i == line { car.water == was } else { min(was, wanted) <= car.water <= max(was, wanted) }
    }

    spec last = town
    if not town.make(move) { panic("the rules refuse a pour that they allowed") }
    proof pour_stays_at_its_terrace(last, move, town)
    kept.push(move)
  }

  kept
}

// A bucket that brings another line's car nearer to what it holds `now`. Two cars may share a
// cistern, so one that can't be poured yet may be once its neighbor's has.
fn next_pour(town: Town, now: Town, called: Size) -> Move? {
  require now.lines.size == town.lines.size
  claim match result {
    some(move) => move.line() != called and is_wanted(town, now, move)
    none => every i in 0..town.lines.size {
      i == called or not (is_wanted(town, now, :fill(i)) or is_wanted(town, now, :drain(i)))
    }
  }

  for index, line in town.lines {
    wanted = now.lines[index].water
    if index == called or line.water == wanted { continue }
    move: Move = if line.water < wanted { :fill(index) } else { :drain(index) }
    if town.refusal(move) is none { return move }
  }

  none
}

spec fn is_wanted(town: Town, now: Town, move: Move) -> Bool {
  require now.lines.size == town.lines.size

  town.refusal(move) is none and match move {
    :fill(i) => town.lines[i].water < now.lines[i].water
    :drain(i) => town.lines[i].water > now.lines[i].water
    :release(_) => false
  }
}

proof fn pour_stays_at_its_terrace(before: Town, move: Move, after: Town) {
  require move is not :release(_) and before.after_one(move) == after
  claim is_only_poured(before, after)
}
