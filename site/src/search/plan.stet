// Turns the search's answer into the moves that a player would make, and checks them by the rules.
import ../rules/town { Move, Town }
import ./stocks { Turn }
import ./turns { shortest }

pub data Plan { moves: List<Move>, turns: List<Turn> }

// A way to get everyone home in the fewest releases, or none if there's no way.
pub fn solve(start: Town) -> Plan? {
  claim if result is some(plan) {
    start.after(plan.moves) is some(end)
      and end.is_everyone_home()
      and end.releases == start.releases + plan.turns.size
  }

  // No moves do it in fewer releases, and if there's no plan, no moves do it at all.
  claim every moves: List<Move> {
    if start.is_finished_by(moves) {
      result is some(plan) and plan.turns.size <= moves.count(move => move is :release(_))
    }
  }

  turns = try shortest(start)
  moves = spell_out(start, turns)
  end = start.after(moves) else panic("the rules refuse the search's plan")
  if not end.is_everyone_home() or end.releases != start.releases + turns.size {
    panic("the search's plan doesn't do what it says")
  }

  Plan { moves, turns }
}

fn spell_out(start: Town, turns: [Turn]) -> List<Move> {
  var town = copy start, moves = List<Move>()
  for turn in turns {
    loop {
      move = next_move(town, turn)
      if not town.make(move) { panic("the rules refuse the search's turn") }
      moves.push(move)
      if move is :release(_) { break }
    }
  }

  moves
}

// First the car gets its water, by way of its neighbor if the cistern is dry or full. Then the cars
// at the landing make room for it, and then it goes.
fn next_move(town: Town, turn: Turn) -> Move {
  line = town.lines[turn.line]
  var wanted = List<Move>()
  if line.water < turn.water {
    wanted.push(:fill(turn.line))
    for other in cars_at(town, line.top, turn) { wanted.push(:drain(other)) }
  } else if line.water > turn.water {
    wanted.push(:drain(turn.line))
    for other in cars_at(town, line.top, turn) { wanted.push(:fill(other)) }
  } else if town.cisterns[line.bottom].room() < turn.water {
    for other in cars_at(town, line.bottom, turn) { wanted.push(:fill(other)) }
  }

  wanted.first_where(move => town.refusal(move) is none) else Move.release(turn.line)
}

// The lines, other than the turn's own, that draw from this terrace's cistern.
fn cars_at(town: Town, terrace: Size, turn: Turn) -> List<Size> {
  var found = List<Size>()
  for index, line in town.lines {
    if line.top == terrace and index != turn.line { found.push(index) }
  }

  found
}
