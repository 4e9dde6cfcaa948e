import ../rules/samples { hamlet }

test "a dead end is blamed on the water only if more of it would help" {
  expect explain_dead_end(hamlet([(1, 2)], water: 1)).contains("enough water")
  expect explain_dead_end(hamlet([(1, 2), (1, 2), (1, 2)], water: 9)).contains("too heavy")
}
