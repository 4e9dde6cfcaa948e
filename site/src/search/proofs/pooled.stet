// The simpler game that the search plays, where each terrace's water is one stock and nobody pours.
// This file is only for proofs. It shows that whatever a player can do, that game can match.
import ../../rules/riders { boarding_is_decided, set_down }
import ../../rules/town { Move, Town }
import ../timetable { Run, Stage, ballast, is_timetable, is_worked_out }

// What the cars that stand at a terrace's cistern can hold.
pub spec fn tanks_at(town: Town, terrace: Size) -> Int {
  town.lines.sum(line => if line.top == terrace { line.tank } else { 0 })
}

pub spec fn space_at(town: Town, terrace: Size) -> Int {
  require terrace < town.cisterns.size

  town.cisterns[terrace].capacity + tanks_at(town, terrace)
}

// The water has to move the pair and fit its tank, and what stays behind has to fit elsewhere.
pub spec fn can_send(town: Town, stocks: [Int], run: Run, water: Int) -> Bool {
  line = town.lines.get(run.line) else return false
  stocks.size == town.cisterns.size
    and run.need <= water <= line.tank
    and 0 <= stocks[line.top] - water <= space_at(town, line.top) - line.tank
}

// The landing keeps as much as it could if its cars had been filled first, to make room.
pub spec fn after_sending(town: Town, stocks: [Int], index: Size, water: Int) -> [Int] {
  require index < town.lines.size and stocks.size == town.cisterns.size
  claim result.size == stocks.size

  line = town.lines[index]
  kept = min(water, town.cisterns[line.bottom].capacity)
  landing = min(stocks[line.bottom] + kept, space_at(town, line.bottom))
  range_list(0, stocks.size).map(terrace => {
    if terrace == line.top {
      stocks[terrace] - water
    } else if terrace == line.bottom {
      landing
    } else {
      stocks[terrace]
    }
  })
}

// Whether the simpler game can be finished from here in this many releases, or fewer.
pub spec fn can_finish(
  town: Town,
  stages: [Stage],
  stage: Size,
  stocks: [Int],
  releases: Int,
) -> Bool {
  decreases max(0, releases + 1)

  if releases < 0 or stage >= stages.size { return false }
  stages[stage].fewest == 0 or any run in stages[stage].runs {
    any water: Int {
      if can_send(town, stocks, run, water) {
        left = after_sending(town, stocks, run.line, water)
        can_finish(town, stages, run.next, left, releases - 1)
      } else {
        false
      }
    }
  }
}

// The search steers by a stage's `fewest`, which is safe because no finish is shorter.
pub proof fn fewest_is_never_beaten(
  town: Town,
  stages: [Stage],
  stage: Size,
  stocks: [Int],
  releases: Int,
) {
  require is_timetable(town.lines, stages) and can_finish(town, stages, stage, stocks, releases)
  claim stage < stages.size and stages[stage].fewest is some(fewest) and fewest <= releases
  decreases releases

  prove every run in stages[stage].runs {
    every water: Int {
      if can_send(town, stocks, run, water) {
        left = after_sending(town, stocks, run.line, water)
        if can_finish(town, stages, run.next, left, releases - 1) {
          stages[stage].fewest is some(fewest) and fewest <= releases
        }
      }
    }
  } by {
    sent = after_sending(town, stocks, run.line, water)
    if can_finish(town, stages, run.next, sent, releases - 1) {
      fewest_is_never_beaten(town, stages, run.next, sent, releases - 1)
    }
  }
}

// The stocks fit in the town, and have at least the water that a player has at each terrace.
spec fn covers(town: Town, stocks: [Int], now: Town) -> Bool {
  now.is_same_place(town)
    and stocks.size == town.cisterns.size
    and every terrace, stock in stocks { now.stock_at(terrace) <= stock <= space_at(town, terrace) }
}

proof fn stock_fits(town: Town, now: Town, terrace: Size) {
  require now.is_same_place(town) and terrace < town.cisterns.size
  claim 0 <= now.stock_at(terrace) <= space_at(town, terrace)
}

proof fn pouring_keeps_the_stock(now: Town, move: Move, next: Town, terrace: Size) {
  require now.after_one(move) == next and move is not :release(_) and terrace < now.cisterns.size
  claim next.cisterns.size == now.cisterns.size and next.stock_at(terrace) == now.stock_at(terrace)
}

proof fn release_moves_the_stock(now: Town, index: Size, next: Town, terrace: Size) {
  require index < now.lines.size
    and now.after_one(:release(index)) == next
    and terrace < now.cisterns.size

  spec line = now.lines[index]
  claim next.cisterns.size == now.cisterns.size
    and if terrace == line.top {
      next.stock_at(terrace) == now.stock_at(terrace) - line.water
    } else if terrace == line.bottom {
      next.stock_at(terrace)
        <= now.stock_at(terrace) + min(line.water, now.cisterns[terrace].capacity)
    } else {
      next.stock_at(terrace) == now.stock_at(terrace)
    }
}

proof fn empty_tank_leaves_space(town: Town, now: Town, index: Size) {
  require now.is_same_place(town) and index < town.lines.size and now.lines[index].water == 0

  spec line = town.lines[index]
  claim now.stock_at(line.top) <= space_at(town, line.top) - line.tank
}

// With more water than the player, the simpler game may have to send more, to fit what stays.
spec fn matching_water(town: Town, stocks: [Int], now: Town, index: Size) -> Int {
  line = town.lines[index]
  max(now.lines[index].water, stocks[line.top] - (space_at(town, line.top) - line.tank))
}

proof fn release_is_matched(town: Town, stocks: [Int], now: Town, run: Run, next: Town) {
  require covers(town, stocks, now) and run.line < town.lines.size
  require now.after_one(:release(run.line)) == next
    and run.need == ballast(town.lines, now.riders, run.line)

  spec water = matching_water(town, stocks, now, run.line)
  claim can_send(town, stocks, run, water)
  claim covers(town, after_sending(town, stocks, run.line, water), next)

  release_has_ballast(town, now, run.line, next)
  empty_tank_leaves_space(town, next, run.line)
  prove every terrace, stock in after_sending(town, stocks, run.line, water) {
    next.stock_at(terrace) <= stock <= space_at(town, terrace)
  } by {
    release_moves_the_stock(now, run.line, next, terrace)
    stock_fits(town, next, terrace)
  }
}

proof fn release_has_ballast(town: Town, now: Town, index: Size, next: Town) {
  require now.is_same_place(town) and now.after_one(:release(index)) == next
  claim index < town.lines.size and ballast(town.lines, now.riders, index) <= now.lines[index].water
}

// The stage and the stocks are at least as good as the player's town.
spec fn is_matched(town: Town, stages: [Stage], stage: Size, stocks: [Int], now: Town) -> Bool {
  stage < stages.size and stages[stage].riders == now.riders and covers(town, stocks, now)
}

// `played` takes moves off the end, and the proof below takes them off the front.
proof fn first_move_first(now: Town, moves: [Move], end: Town) {
  require moves.size > 0 and now.played(moves) == end
  claim now.played(moves[..1]) is some(next) and next.played(moves[1..]) == end

  if moves.size > 1 and now.played(moves[..moves.size - 1]) is some(before) {
    first_move_first(now, moves[..moves.size - 1], before)
  }
}

// Follows the player's moves. Pouring needs no answer, and a release is answered by the same
// line's.
proof fn rest_is_matched(
  town: Town,
  stages: [Stage],
  stage: Size,
  stocks: [Int],
  now: Town,
  moves: [Move],
) {
  require is_timetable(town.lines, stages) and is_matched(town, stages, stage, stocks, now)
  require now.is_finished_by(moves)

  spec releases = moves.count(move => move is :release(_))
  claim can_finish(town, stages, stage, stocks, releases)

  decreases moves.size

  prove is_worked_out(town.lines, stages, stages[stage])
  if now.riders.all(rider => rider.at == rider.home) { return }
  end = now.played(moves) else return
  first_move_first(now, moves, end)
  next = now.played(moves[..1]) else return
  if moves[0] is :release(line) {
    release_has_ballast(town, now, line, next)
    run = stages[stage].runs.first_where(run => run.line == line) else return
    release_is_matched(town, stocks, now, run, next)
    prove set_down(now.lines, now.riders, line) == set_down(town.lines, now.riders, line)
    boarding_is_decided(
      town.lines,
      now.lines,
      set_down(town.lines, now.riders, line),
      stages[run.next].riders,
      next.riders,
    )
    left = after_sending(town, stocks, line, matching_water(town, stocks, now, line))
    rest_is_matched(town, stages, run.next, left, next, moves[1..])
  } else {
    prove every terrace in 0..stocks.size { next.stock_at(terrace) == now.stock_at(terrace) } by {
      pouring_keeps_the_stock(now, moves[0], next, terrace)
    }

    rest_is_matched(town, stages, stage, stocks, next, moves[1..])
  }
}

// If some moves get everyone home, the simpler game can be finished in as few releases.
pub proof fn game_is_matched(town: Town, stages: [Stage], stocks: [Int], moves: [Move]) {
  require is_timetable(town.lines, stages) and stages.size > 0 and stages[0].riders == town.riders
  require stocks.size == town.cisterns.size
  require every terrace, stock in stocks { stock == town.stock_at(terrace) }
  require town.is_finished_by(moves)
  claim can_finish(town, stages, 0, stocks, moves.count(move => move is :release(_)))

  rest_is_matched(town, stages, 0, stocks, town, moves)
}
