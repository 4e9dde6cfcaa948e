import random
import ../coast/generator { generate }
import ../rules/line { Line }
import ../rules/riders { Rider }
import ../rules/samples { hamlet, lower, upper }
import ../rules/town { Cistern }

test "the plan sends down more than the first descent needs, if the second needs it" {
  plan = solve(hamlet([(2, 1), (0, 1)])) else panic("there's no plan")
  expect plan.turns == [Turn { line: upper, water: 2 }, Turn { line: lower, water: 2 }]
}

test "the plan parks water in a car when the cistern is too small" {
  plan = solve(hamlet([(0, 1)], water: 2, middle: 1)) else panic("there's no plan")
  expect plan.moves == [
    :fill(upper), :release(upper),
    :fill(upper), :fill(lower), :release(upper),
    :fill(lower), :release(lower),
  ]
}

test "there's no plan without enough water, or for a crowd that no tank can lift" {
  expect solve(hamlet([(1, 2)], water: 1)) is none
  expect solve(hamlet([(1, 2), (1, 2), (1, 2)], water: 9)) is none
}

test "a town where everyone is home needs no moves" {
  expect solve(hamlet([(1, 1)])) == Plan { moves: [], turns: [] }
}

// The slow model knows only Town.make, and tries every move from every town that it reaches. It
// skips a town whose water and riders are just where it has seen them before.
fn fewest_by_trying_everything(start: Town) -> Int? {
  var seen = Set<(List<Cistern>, List<Size>, List<Rider>)>(), towns: List<Town> = [start]
  while not towns.is_empty() {
    var released = List<Town>()
    while towns.pop() is some(town) {
      if town.is_everyone_home() { return town.releases - start.releases }
      state = (town.cisterns, town.lines.map(line => line.water), town.riders)
      if seen.has(state) { continue }
      seen.add(state)
      for line in 0..town.lines.size {
        if town.after([:fill(line)]) is some(next) { towns.push(next) }
        if town.after([:drain(line)]) is some(next) { towns.push(next) }
        if town.after([:release(line)]) is some(next) { released.push(next) }
      }
    }

    towns = released
  }

  none
}

fn make_random_move(edit town: Town, edit rng: random.Rng) {
  line = rng.below(town.lines.size)
  _ = town.make(if rng.chance(0.7) { :fill(line) } else { :release(line) })
}

// Its cisterns are small, so that spilling and parking matter, and it's a few moves into play.
fn cramped_town(seed: Int) -> Town {
  var rng = random.new(seed)
  var cisterns: List<Cistern> = [Cistern { capacity: 0 }], lines = List<Line>()
  for top in 1..=3 {
    capacity = rng.between(1, if top == 3 { 6 } else { 2 })
    cisterns.push(Cistern { capacity, water: rng.between(capacity / 2, capacity) })
    lines.push(Line { bottom: top - 1, top, seats: 2, tank: rng.between(2, 3) })
  }

  bottom = rng.below(2)
  lines.push(Line { bottom, top: bottom + 2, seats: 1, tank: rng.between(1, 3) })
  riders = List.filled_by(4, _ => Rider { at: rng.below(4), home: rng.below(4) })

  var town = Town(cisterns, lines, riders)
  for _ in 0..rng.below(8) { make_random_move(edit town, edit rng) }
  town
}

test "the search agrees with trying every move" {
  set_time_limit(120s)
  var solved = 0
  for seed in 0..400 {
    town = cramped_town(seed)
    fewest = solve(town).map(plan => Int(plan.turns.size))
    expect (seed, fewest) == (seed, fewest_by_trying_everything(town))
    if fewest is not none { solved += 1 }
  }

  // Both answers have to be common, or the comparison says little.
  expect 100 < solved < 350
}

test "trying every move can't beat the par of a real town" {
  set_time_limit(120s)
  puzzle = generate(each(1..=12))
  expect fewest_by_trying_everything(puzzle.start) == puzzle.par
}

// It has the Far Coast's five terraces, two expresses and two porters, but small cisterns and
// tanks.
fn cramped_far_town(seed: Int) -> Town {
  var rng = random.new(seed)
  var cisterns: List<Cistern> = [Cistern { capacity: 0 }], lines = List<Line>()
  for top in 1..=4 {
    capacity = rng.between(1, if top == 4 { 5 } else { 2 })
    cisterns.push(Cistern { capacity, water: rng.between(capacity / 2, capacity) })
    lines.push(Line { bottom: top - 1, top, seats: rng.between(1, 3), tank: rng.between(2, 4) })
  }

  for bottom in rng.sample([0, 1, 2], 2) {
    lines.push(Line { bottom, top: bottom + 2, seats: rng.between(1, 2), tank: rng.between(2, 3) })
  }

  riders = List.filled_by(5, i => Rider { at: rng.below(5), home: rng.below(5), weight: 1 + i % 2 })
  var town = Town(cisterns, lines, riders)
  for _ in 0..rng.below(8) { make_random_move(edit town, edit rng) }
  town
}

test "the search agrees with trying every move, with two expresses and two porters" {
  set_time_limit(120s)
  var solved = 0
  for seed in 0..100 {
    town = cramped_far_town(seed)
    fewest = solve(town).map(plan => Int(plan.turns.size))
    expect (seed, fewest) == (seed, fewest_by_trying_everything(town))
    if fewest is not none { solved += 1 }
  }

  expect 25 < solved < 75
}

test "trying every move can't beat the par of a real town with five terraces" {
  set_time_limit(120s)
  puzzle = generate(each(13, 14, 17))
  expect fewest_by_trying_everything(puzzle.start) == puzzle.par
}

// A real town, played by its plan until only a few releases are left.
fn endgame(number: Int, releases_left: Int) -> Town {
  puzzle = generate(number)
  var town = puzzle.start
  for move in (solve(puzzle.start) else panic("there's no plan")).moves {
    if town.releases == puzzle.par - releases_left { break }
    _ = town.make(move)
  }

  town
}

// From the start, the slow model needs gigabytes for most of these towns.
test "late in a game on the Far Coast, every slip is judged as trying every move would" {
  set_time_limit(120s)
  var dead_ends = 0, detours = 0
  for number in [16, 18, 19, 500, 999] {
    town = endgame(number, 5)
    for index, line in town.lines {
      for buckets in 0..=line.tank {
        next = town.after(List.filled(buckets, Move.fill(index)) + [:release(index)]) else continue
        fewest = solve(next).map(plan => Int(plan.turns.size))
        expect (next, fewest) == (next, fewest_by_trying_everything(next))
        if fewest is none { dead_ends += 1 } else if fewest != 4 { detours += 1 }
      }
    }
  }

  expect dead_ends >= 10 and detours >= 10
}
