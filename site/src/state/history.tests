import ../rules/samples { hamlet, lower, upper }

const first_turn: List<Move> = [:fill(upper), :release(upper)]

test "undoing takes back a whole turn, or one that's only begun" {
  expect undone([]) == [] and undone(first_turn) == []
  expect undone(first_turn + [:fill(upper), :fill(lower)]) == first_turn
  expect undone(first_turn + [:fill(lower), :release(lower)]) == first_turn
}

test "a game's first turns end with a release" {
  moves = first_turn + [:fill(lower), :release(lower)]
  expect first_turns(moves, 0) == [] and first_turns(moves, 1) == first_turn
  expect first_turns(moves, 2) == moves and first_turns(moves + [:fill(upper)], 2) == moves
}

test "rewinding undoes the mistake and all that came after it, and no more" {
  mistake: List<Move> = [:fill(lower), :release(lower)]
  town = hamlet([(0, 1)], water: 2)
  expect rewound(town, first_turn + mistake + first_turn) == first_turn
  expect rewound(town, first_turn) == first_turn
}
