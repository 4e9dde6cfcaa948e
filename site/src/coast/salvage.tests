const on_par = `[1,{"releases":3,"par":3}]`
const one_over = `[1,{"releases":4,"par":3}]`

test "a town or a list that's there twice keeps its better score" {
  (first, second) = each((on_par, one_over), (one_over, on_par))
  text = `{"bests":[` + first + each(",", `],"bests":[`) + second + `]}`
  expect salvage(text).bests.get(1)?.releases == 3
}

test "a list that's damaged as a whole costs nothing else" {
  expect salvage(`{"bests":[` + on_par + `],"unfinished":7}`).bests.size == 1
  found = salvage(`{"last_visited":19,"bests":"x","unfinished":[[2,[{"fill":0}]]]}`)
  expect found.last_visited == 19 and found.game(2) == [Move.fill(0)]
}
