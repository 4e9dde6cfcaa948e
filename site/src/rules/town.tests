import ./samples { hamlet, lower, upper }

fn filled(town: Town, line: Size, buckets: Size) -> Town {
  town.after(List.filled(buckets, Move.fill(line))) else panic("the car can't be filled")
}

fn levels(town: Town) -> List<Size> { town.cisterns.map(cistern => cistern.water) }

test "a pair that's level stays, and one more bucket moves it" {
  var town = filled(hamlet([(1, 2), (1, 2)]), upper, 2)
  expect town.refusal(:release(upper)) == :too_light
  expect town.make(:fill(upper)) and town.make(:release(upper))
  expect town.is_everyone_home() and town.releases == 1
}

test "two empty cars don't move" { expect hamlet([]).refusal(:release(upper)) == :too_light }

test "riders who are going down count as ballast" {
  var town = hamlet([(2, 1), (2, 1), (1, 2)])
  expect (town.upper_weight(upper), town.lower_weight(upper)) == (2, 1)
  expect town.make(:release(upper)) and town.is_everyone_home()
  expect levels(town) == [0, 0, 4]
}

test "the water of one descent drives the line below, and what doesn't fit runs to the sea" {
  var town = filled(hamlet([(0, 1)]), upper, 3)
  expect town.refusal(:fill(lower)) == :cistern_dry
  expect town.make(:release(upper))
  expect levels(town) == [0, 2, 1] and town.sea == 1 and in_cars(town.lines) == 0

  town = filled(town, lower, 2)
  expect town.make(:release(lower)) and town.is_everyone_home()
  expect levels(town) == [0, 0, 1] and town.sea == 3
}

test "a tank takes no more than it holds, and drains back no more than it has" {
  var town = filled(hamlet([]), upper, 3)
  expect town.refusal(:fill(upper)) == :tank_full
  for _ in 0..3 { expect town.make(:drain(upper)) }
  expect town == hamlet([])
  expect town.refusal(:drain(upper)) == :tank_empty
}

test "a car can't be drained into a cistern that has filled up since" {
  moves: List<Move> = [:fill(upper), :release(upper), :fill(lower), :fill(upper), :release(upper)]
  expect hamlet([], middle: 1).after(moves)?.refusal(:drain(lower)) == :cistern_full
}

test "moves are refused as a whole if one names a line that isn't there" {
  expect hamlet([]).after([:fill(upper), :fill(2)]) is none
}
