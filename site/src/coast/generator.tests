import ./coast { last_town, name_of }

test "each town can be finished in its par, and nobody starts at home" {
  number = each(1, 2, 3, 4, 6, 7, 9, 10, 12, 13, 15, 16, 18, 500, last_town)
  puzzle = generate(number)
  plan = solve(puzzle.start) else panic("there's no plan")
  end = puzzle.start.after(plan.moves) else panic("the plan is refused")
  expect end.is_everyone_home() and end.releases == puzzle.par
  expect puzzle.start.riders.all(rider => not rider.is_home())
}

test "a town has what its stretch of the coast promises" {
  for stretch in Stretch.all {
    town = generate(stretch.first).start
    expect (town.cisterns.size, town.riders.size) == (stretch.terraces, stretch.riders)
    expect town.lines.count(line => line.is_express()) == stretch.expresses
    expect town.riders.count(rider => rider.weight == 2) == stretch.porters
  }
}

// Saved scores and shared links name a town by its number, so a change here would spoil them.
test "the numbers keep their towns" {
  pars = List.filled_by(18, i => generate(i + 1).par)
  expect pars == [3, 3, 4, 6, 6, 6, 5, 7, 8, 5, 5, 6, 8, 7, 9, 9, 7, 9]
}

test "no two towns share a name" {
  expect Set.of(List.filled_by(last_town, i => name_of(i + 1))).size == last_town
}
