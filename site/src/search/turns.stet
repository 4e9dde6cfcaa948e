// An A* search for the fewest releases that get everyone home.
import ../rules/town { Move, Town }
import ./proofs/pooled {
  after_sending, can_finish, can_send, fewest_is_never_beaten, game_is_matched,
}
import ./stocks { Position, Store, Turn, are_stores_of, flow, stocks_of, stores_of, water_range }
import ./timetable { Run, Stage, is_timetable, stages_of }

part proofs/turns

data Visit { position: Position, releases: Int, came_by: (Size, Turn)? }

// `best` has the fewest releases by which each position has been reached.
type Search {
  visits: List<Visit>,
  best: Map<Position, Int> = Map(),
  frontier: Frontier = Frontier {},
}
  claim every position, releases in @best {
    is_reached(@visits, position.stage, position.stocks, releases)
  }
  claim every visit in @visits { is_counted(@visits, visit) }

pub fn shortest(town: Town) -> List<Turn>? {
  // Whatever moves get everyone home, the search finds a way that's as short.
  claim every moves: List<Move> {
    if town.is_finished_by(moves) {
      result is some(turns) and turns.size <= moves.count(move => move is :release(_))
    }
  }

  (stages, stores) = (stages_of(town), stores_of(town))
  start = Position { stage: 0, stocks: stocks_of(town) }
  prove every moves: List<Move> {
    if town.is_finished_by(moves) {
      can_finish(town, stages, 0, start.stocks, moves.count(move => move is :release(_)))
        and stages[0].fewest is not none
    }
  } by {
    game_is_matched(town, stages, start.stocks, moves)
    fewest_is_never_beaten(town, stages, 0, start.stocks, moves.count(move => move is :release(_)))
  }

  var search = Search { visits: [Visit { position: start, releases: 0, came_by: none }] }
  search.frontier.push(try stages[0].fewest, 0)
  goal = try search.find_goal(town, stores, stages)
  turns_to(search.visits, goal)
}

// Returns the first visit at which everyone is home.
fn Search.find_goal(edit self, town: Town, stores: [Store], stages: [Stage]) -> Size? {
  proved require is_timetable(town.lines, stages) and are_stores_of(town, stores)
  proved require @is_in_order(stages) and @visits.size == 1 and @frontier.has(0)
  spec start = (old @visits)[0]
  claim if result is some(goal) { goal < @visits.size }
  claim every releases: Int {
    if can_finish_from(town, stages, start, releases) {
      result is some(goal) and @visits[goal].releases <= start.releases + releases
    }
  }

  while @frontier.pop() is some(at) {
    invariant @is_in_order(stages) and @visits.size > 0 and @visits[0] == start
    invariant every i, visit in @visits {
      @frontier.has(i) or is_dealt_with(town, stages, @visits, visit)
    }

    Visit { position, releases, .. } = @visits[at]
    if stages[position.stage].fewest == 0 {
      proof no_finish_is_under(town, stages, @visits, releases)
      return at
    }

    if @best.get(position) is some(fewer) and fewer < releases {
      prove is_dealt_with(town, stages, @visits, @visits[at])
      continue
    }

    @expand(town, stores, stages, at)
  }

  proof there_is_no_finish(town, stages, @visits)
  none
}

// Tries each turn that can be taken from a visit.
fn Search.expand(edit self, town: Town, stores: [Store], stages: [Stage], at: Size) {
  proved require are_stores_of(town, stores) and @is_in_order(stages) and at < @visits.size
  proved require @visits[at].position.stage < stages.size
  spec from = (old @visits)[at]
  claim @is_in_order(stages) and @has_grown_from(old self)
  claim every run in stages[from.position.stage].runs { is_tried(town, stages, @visits, from, run) }

  Visit { position, releases, .. } = copy @visits[at]
  for index, run in stages[position.stage].runs {
    // Each run before this one has been tried.
    invariant every done in stages[position.stage].runs[..index] {
      is_tried(town, stages, @visits, from, done)
    }

    rest = stages[run.next].fewest else continue
    (least, most) = water_range(town, stores, position.stocks, run)

    // The last one in is tried first, so a plan tends to use no more water than it needs.
    for water in reverse least..most + 1 {
      invariant every more in water..=most { is_sent(town, @visits, from, run, more) }

      turn = Turn { line: run.line, water }
      next = Position { stage: run.next, stocks: flow(town, stores, position.stocks, turn) }
      @offer(Visit { position: next, releases: releases + 1, came_by: (at, turn) }, rest)
    }
  }
}

// Keeps a visit for later, unless its position has already been reached as quickly.
fn Search.offer(edit self, take visit: Visit, rest: Int) {
  proved require is_counted(@visits, visit)
  claim @has_grown_from(old self)
  claim is_reached(@visits, visit.position.stage, visit.position.stocks, visit.releases)
  claim every estimate: Int {
    every at: Size {
      if @frontier.holds(estimate, at) and not old @frontier.holds(estimate, at) {
        @visits.get(at) == visit and estimate == visit.releases + rest
      }
    }
  }

  if @best.get(visit.position) is some(known) and known <= visit.releases { return }
  @best[visit.position] = visit.releases
  @frontier.push(visit.releases + rest, @visits.size)
  @visits.push(visit)
}

fn turns_to(visits: [Visit], goal: Size) -> List<Turn> {
  proved require goal < visits.size and every visit in visits { is_counted(visits, visit) }
  claim result.size == visits[goal].releases

  var turns = List<Turn>(), at = goal
  while visits[at].came_by is some((previous, turn)) {
    turns.push(turn)
    at = previous
  }

  turns.reversed()
}

// The visits that are waiting, in a stack for each estimate of the whole plan's length.
type Frontier { stacks: List<List<Size>> = [] }

fn Frontier.push(edit self, estimate: Int, visit: Size) {
  claim every e: Int {
    every v: Size {
      @holds(e, v) == (old @holds(e, v) or (e == estimate and v == visit))
    }
  }

  while @stacks.size <= estimate { @stacks.push([]) }
  @stacks[estimate].push(visit)
}

fn Frontier.pop(edit self) -> Size? {
  claim every e: Int {
    every v: Size {
      if @holds(e, v) { old @holds(e, v) } else { not old @holds(e, v) or result == v }
    }
  }

  // It's one of those with the lowest estimate, and is none only if none is waiting.
  spec least = old @stacks.find_where(stack => not stack.is_empty()) else 0
  claim if result is some(visit) { old @holds(least, visit) }
  claim every e: Int {
    every v: Size {
      if old @holds(e, v) { result is not none and least <= e }
    }
  }

  lowest = try @stacks.find_where(stack => not stack.is_empty())
  @stacks[lowest].pop()
}
