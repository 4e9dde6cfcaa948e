import ../rules/samples { hamlet, lower, upper }

test "three culprits are listed with commas" {
  expect name_culprit(:tanks([0, 2, 5]))
    == "Lines A, C and F will get loads that their tanks can't lift."
}

test "a forecast counts only what this release would spill" {
  spill: List<Move> = [:fill(upper), :fill(upper), :fill(upper), :release(upper)]
  town = hamlet([]).after(spill + [:fill(upper)]) else panic("refused")
  expect town.sea == 1 and forecast(town, upper) == "1 to the sea"
  expect forecast(town.after([:fill(lower)]) else panic("refused"), upper) == "ready"
}

test "a terrace's queue is told in order, without those who are seated or home" {
  town = hamlet([(0, 0), (0, 1), (0, 1), (0, 1), (0, 2), (0, 1)])
  expect describe_terrace(town, 0)
    == "The Quay has no cistern. Waiting: a rider for the Gardens, a rider for the Market."
  expect describe_rider(Rider { at: 0, home: 1, weight: 2 }) == "a porter for the Market"
}
