import ../coast/generator { generate }
import ../rules/riders { Rider }
import ../rules/samples { hamlet, lower, upper }
import ../rules/town { Cistern }
import ./random_towns { cramped, far_coast, random_town }

test "the plan sends down more than the first descent needs, if the second needs it" {
  plan = solve(hamlet([(2, 1), (0, 1)])) else panic("there's no plan")
  expect plan.turns == [Turn { line: upper, water: 2 }, Turn { line: lower, water: 2 }]
}

test "the plan parks water in a car when the cistern is too small" {
  plan = solve(hamlet([(0, 1)], water: 2, middle: 1)) else panic("there's no plan")
  expect plan.moves == [
    :fill(upper), :release(upper),
    :fill(upper), :fill(lower), :release(upper),
    :fill(lower), :release(lower),
  ]
}

test "there's no plan without enough water, or for a crowd that no tank can lift" {
  expect solve(hamlet([(1, 2)], water: 1)) is none
  expect solve(hamlet([(1, 2), (1, 2), (1, 2)], water: 9)) is none
}

test "a town where everyone is home needs no moves" {
  expect solve(hamlet([(1, 1)])) == Plan { moves: [], turns: [] }
}

// The slow model knows only Town.make, and tries every move from every town that it reaches. It
// skips a town whose water and riders are just where it has seen them before.
fn fewest_by_trying_everything(start: Town) -> Int? {
  var seen = Set<(List<Cistern>, List<Size>, List<Rider>)>(), towns: List<Town> = [start]
  while not towns.is_empty() {
    var released = List<Town>()
    while towns.pop() is some(town) {
      if town.is_everyone_home() { return town.releases - start.releases }
      state = (town.cisterns, town.lines.map(line => line.water), town.riders)
      if seen.has(state) { continue }
      seen.add(state)
      for line in 0..town.lines.size {
        if town.after([:fill(line)]) is some(next) { towns.push(next) }
        if town.after([:drain(line)]) is some(next) { towns.push(next) }
        if town.after([:release(line)]) is some(next) { released.push(next) }
      }
    }

    towns = released
  }

  none
}

test "the search agrees with trying every move" {
  set_time_limit(120s)
  var solved = 0
  for seed in 0..400 {
    town = random_town(cramped, seed)
    fewest = solve(town).map(plan => Int(plan.turns.size))
    expect (seed, fewest) == (seed, fewest_by_trying_everything(town))
    if fewest is not none { solved += 1 }
  }

  // Both answers have to be common, or the comparison says little.
  expect 100 < solved < 350
}

test "trying every move can't beat the par of a real town" {
  set_time_limit(120s)
  puzzle = generate(each(1..=12))
  expect fewest_by_trying_everything(puzzle.start) == puzzle.par
}

test "the search agrees with trying every move, with two expresses and two porters" {
  set_time_limit(120s)
  var solved = 0
  for seed in 0..100 {
    town = random_town(far_coast, seed)
    fewest = solve(town).map(plan => Int(plan.turns.size))
    expect (seed, fewest) == (seed, fewest_by_trying_everything(town))
    if fewest is not none { solved += 1 }
  }

  expect 25 < solved < 75
}

test "trying every move can't beat the par of a real town with five terraces" {
  set_time_limit(120s)
  puzzle = generate(each(13, 14, 17))
  expect fewest_by_trying_everything(puzzle.start) == puzzle.par
}

// A real town, played by its plan until only a few releases are left.
fn endgame(number: Int, releases_left: Int) -> Town {
  puzzle = generate(number)
  var town = puzzle.start
  for move in (solve(puzzle.start) else panic("there's no plan")).moves {
    if town.releases == puzzle.par - releases_left { break }
    _ = town.make(move)
  }

  town
}

// From the start, the slow model needs gigabytes for most of these towns.
test "late in a game on the Far Coast, every slip is judged as trying every move would" {
  set_time_limit(120s)
  var dead_ends = 0, detours = 0
  for number in [16, 18, 19, 500, 999] {
    town = endgame(number, 5)
    for index, line in town.lines {
      for buckets in 0..=line.tank {
        next = town.after(List.filled(buckets, Move.fill(index)) + [:release(index)]) else continue
        fewest = solve(next).map(plan => Int(plan.turns.size))
        expect (next, fewest) == (next, fewest_by_trying_everything(next))
        if fewest is none { dead_ends += 1 } else if fewest != 4 { detours += 1 }
      }
    }
  }

  expect dead_ends >= 10 and detours >= 10
}
