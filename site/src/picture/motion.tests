import ../rules/samples { hamlet, upper }

// One rider goes down and one comes up, and the landing has room for two buckets.
fn release_with(buckets: Size, progress: F64) -> Motion {
  before = hamlet([(2, 0), (1, 2)]).after(List.filled(buckets, Move.fill(upper))) else panic("dry")
  after = before.after([:release(upper)]) else panic("too light")
  Motion { before, move: :release(upper), after, progress }
}

const cliff = Layout(hamlet([]))

test "a release starts and ends at rest" {
  expect release_with(2, 0.0).pose(cliff) == at_rest(cliff, release_with(2, 0.0).before)
  expect release_with(2, 1.0).pose(cliff) == at_rest(cliff, release_with(2, 1.0).after)
}

test "the cars pass halfway, with their riders and their water in them" {
  pose = release_with(2, ride_share / 2.0).pose(cliff)
  PairPose { left, right } = pose.pairs[upper]
  expect (left.at.y, right.at.y, left.water) == (225.0, 225.0, 2.0)
  expect pose.riders[0].at == Point { x: left.at.x - 22.0, y: 225.0 }
  expect pose.riders[1].at == Point { x: right.at.x - 22.0, y: 225.0 }
  expect pose.cisterns == [0.0, 0.0, 2.0]
}

test "water runs once the car is down, and reaches the sea only if the cistern overflows" {
  expect release_with(3, 0.3).streams(cliff).is_empty()
  expect release_with(2, 0.8).streams(cliff).map(stream => stream.splash is none) == [true]
  expect release_with(3, 0.8).streams(cliff).map(stream => stream.splash is none) == [true, false]
}
