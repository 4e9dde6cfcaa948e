import random
import ../coast/generator { generate }
import ../rules/line { Line }
import ../rules/riders { Rider }
import ../rules/samples { hamlet, lower, upper }
import ../rules/town { Cistern }

test "the plan sends down more than the first descent needs, if the second needs it" {
  plan = solve(hamlet([(2, 1), (0, 1)])) else panic("there's no plan")
  expect plan.turns == [Turn { line: upper, water: 2 }, Turn { line: lower, water: 2 }]
}

test "the plan parks water in a car when the cistern is too small" {
  plan = solve(hamlet([(0, 1)], water: 2, middle: 1)) else panic("there's no plan")
  expect plan.moves == [
    :fill(upper), :release(upper),
    :fill(upper), :fill(lower), :release(upper),
    :fill(lower), :release(lower),
  ]
}

test "there's no plan without enough water, or for a crowd that no tank can lift" {
  expect solve(hamlet([(1, 2)], water: 1)) is none
  expect solve(hamlet([(1, 2), (1, 2), (1, 2)], water: 9)) is none
}

test "a town where everyone is home needs no moves" {
  expect solve(hamlet([(1, 1)])) == Plan { moves: [], turns: [] }
}

// The slow model knows only Town.make, and tries every move from every town that it reaches.
fn fewest_by_trying_everything(start: Town) -> Int? {
  var seen = Set<Town>(), towns: List<Town> = [start]
  while not towns.is_empty() {
    var released = List<Town>()
    while towns.pop() is some(town) {
      if town.is_everyone_home() { return town.releases - start.releases }
      if seen.has(town) { continue }
      seen.add(town)
      for line in 0..town.lines.size {
        if town.after([:fill(line)]) is some(next) { towns.push(next) }
        if town.after([:drain(line)]) is some(next) { towns.push(next) }
        if town.after([:release(line)]) is some(next) { released.push(next) }
      }
    }

    towns = released
  }

  none
}

// Its cisterns are small, so that spilling and parking matter, and it's a few moves into play.
fn cramped_town(seed: Int) -> Town {
  var rng = random.new(seed)
  var cisterns: List<Cistern> = [Cistern { capacity: 0 }], lines = List<Line>()
  for top in 1..=3 {
    capacity = rng.between(1, if top == 3 { 6 } else { 2 })
    cisterns.push(Cistern { capacity, water: rng.between(capacity / 2, capacity) })
    lines.push(Line { bottom: top - 1, top, seats: 2, tank: rng.between(2, 3) })
  }

  bottom = rng.below(2)
  lines.push(Line { bottom, top: bottom + 2, seats: 1, tank: rng.between(1, 3) })
  riders = List.filled_by(4, _ => Rider { at: rng.below(4), home: rng.below(4) })

  var town = Town(cisterns, lines, riders)
  for _ in 0..rng.below(8) {
    line = rng.below(4)
    _ = town.make(if rng.chance(0.7) { :fill(line) } else { :release(line) })
  }

  town
}

test "the search agrees with trying every move" {
  set_time_limit(120s)
  var solved = 0
  for seed in 0..400 {
    town = cramped_town(seed)
    fewest = solve(town).map(plan => Int(plan.turns.size))
    expect (seed, fewest) == (seed, fewest_by_trying_everything(town))
    if fewest is not none { solved += 1 }
  }

  // Both answers have to be common, or the comparison says little.
  expect 100 < solved < 350
}

test "trying every move can't beat the par of a real town" {
  set_time_limit(120s)
  puzzle = generate(each(1..=12))
  expect fewest_by_trying_everything(puzzle.start) == puzzle.par
}
