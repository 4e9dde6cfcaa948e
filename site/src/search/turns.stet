// An A* search for the fewest releases that get everyone home.
//
// Pouring is free, so the water in a cistern and in the cars that stand beside it counts as one
// stock. That includes the trick of parking water in a car, so that a cistern won't overflow.
import ../rules/town { Town }
import ./timetable { Run, Stage, stages_of }

// One release, and the buckets that go down with it.
pub data Turn { line: Size, water: Int }

// What a terrace can hold.
data Store { cistern: Int, tanks: Int }

data Position { stage: Size, stocks: List<Int> }

data Visit { position: Position, releases: Int, came_by: (Size, Turn)? }

// `best` has the fewest releases by which each position has been reached.
type Search {
  visits: List<Visit>,
  best: Map<Position, Int> = Map(),
  frontier: Frontier = Frontier {},
}

pub fn shortest(town: Town) -> List<Turn>? {
  (stages, stores) = (stages_of(town), stores_of(town))
  start = Position { stage: 0, stocks: stocks_of(town) }
  var search = Search { visits: [Visit { position: start, releases: 0, came_by: none }] }
  search.frontier.push(try stages[0].fewest, 0)
  goal = try search.find_goal(town, stores, stages)
  turns_to(search.visits, goal)
}

// Returns the first visit at which everyone is home.
fn Search.find_goal(edit self, town: Town, stores: [Store], stages: [Stage]) -> Size? {
  while @frontier.pop() is some(at) {
    Visit { position, releases, .. } = @visits[at]
    if stages[position.stage].fewest == 0 { return at }
    if @best.get(position) is some(fewer) and fewer < releases { continue }
    @expand(town, stores, stages, at)
  }

  none
}

// Tries each turn that can be taken from a visit.
fn Search.expand(edit self, town: Town, stores: [Store], stages: [Stage], at: Size) {
  Visit { position, releases, .. } = copy @visits[at]
  for run in stages[position.stage].runs {
    rest = stages[run.next].fewest else continue
    (least, most) = water_range(town, stores, position.stocks, run)

    // The last one in is tried first, so a plan tends to use no more water than it needs.
    for water in reverse least..=most {
      turn = Turn { line: run.line, water }
      next = Position { stage: run.next, stocks: flow(town, stores, position.stocks, turn) }
      @offer(Visit { position: next, releases: releases + 1, came_by: (at, turn) }, rest)
    }
  }
}

// Keeps a visit for later, unless its position has already been reached as quickly.
fn Search.offer(edit self, take visit: Visit, rest: Int) {
  if @best.get(visit.position) is some(known) and known <= visit.releases { return }
  @best[visit.position] = visit.releases
  @frontier.push(visit.releases + rest, @visits.size)
  @visits.push(visit)
}

fn stores_of(town: Town) -> List<Store> {
  List.filled_by(town.cisterns.size, terrace => Store {
    cistern: town.cisterns[terrace].capacity,
    tanks: town.lines.filter(line => line.top == terrace).sum(line => line.tank),
  })
}

fn stocks_of(town: Town) -> List<Int> {
  var stocks = town.cisterns.map(cistern => Int(cistern.water))
  for line in town.lines { stocks[line.top] += line.water }

  stocks
}

// The least and the most that a car can leave with. What stays behind has to fit somewhere else.
fn water_range(town: Town, stores: [Store], stocks: [Int], run: Run) -> (Int, Int) {
  line = town.lines[run.line]
  elsewhere = stores[line.top].cistern + stores[line.top].tanks - line.tank
  (max(run.need, stocks[line.top] - elsewhere), min(line.tank, stocks[line.top]))
}

// The stocks after a turn, if the cars at its landing are filled first to make room.
fn flow(town: Town, stores: [Store], before: [Int], turn: Turn) -> List<Int> {
  line = town.lines[turn.line]
  landing = stores[line.bottom]
  room = landing.cistern - max(0, before[line.bottom] - landing.tanks)

  var stocks: List<Int> = before
  stocks[line.top] -= turn.water
  stocks[line.bottom] += min(turn.water, room)
  stocks
}

fn turns_to(visits: [Visit], goal: Size) -> List<Turn> {
  var turns = List<Turn>(), at = goal
  while visits[at].came_by is some((previous, turn)) {
    turns.push(turn)
    at = previous
  }

  turns.reversed()
}

// The visits that are waiting, in a stack for each estimate of the whole plan's length.
type Frontier { stacks: List<List<Size>> = [] }

fn Frontier.push(edit self, estimate: Int, visit: Size) {
  while @stacks.size <= estimate { @stacks.push([]) }
  @stacks[estimate].push(visit)
}

fn Frontier.pop(edit self) -> Size? {
  lowest = try @stacks.find_where(stack => not stack.is_empty())
  @stacks[lowest].pop()
}
