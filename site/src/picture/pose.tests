import ../rules/samples { hamlet, lower, upper }

test "a release leaves each car at the other's height, with its tank empty" {
  before = hamlet([]).after([:fill(upper)]) else panic("refused")
  after = before.after([:release(upper)]) else panic("refused")
  was = at_rest(Layout(before), before).pairs[upper]
  now = at_rest(Layout(after), after).pairs[upper]
  expect (was.left.at.y, was.left.water, was.right.at.y, was.right.water)
    == (150.0, 1.0, 300.0, 0.0)
  expect (now.left.at.y, now.left.water, now.right.at.y, now.right.water)
    == (300.0, 0.0, 150.0, 0.0)
}

test "riders sit side by side in their car, the rest queue, and one who's home is indoors" {
  town = hamlet([(0, 2), (0, 1), (0, 2), (0, 1), (0, 0)])
  layout = Layout(town)
  pose = at_rest(layout, town)
  car = pose.pairs[lower].right.at
  expect pose.riders[..3].map(rider => rider.at.x - car.x) == [-seat_width, 0.0, seat_width]
  expect pose.riders[3].at.x > layout.at(0, layout.street).x
  expect pose.riders.all(rider => rider.at.y == car.y)
  expect pose.riders.map(rider => rider.opacity) == [1.0, 1.0, 1.0, 1.0, 0.0]
}

test "once the cars have changed ends, a rider who boards sits in the one that's there" {
  crowd = hamlet([(2, 1), (2, 1), (2, 1), (2, 1)])
  town = crowd.after([:release(upper)]) else panic("refused")
  pose = at_rest(Layout(town), town)
  car = pose.pairs[upper].right.at
  expect pose.riders[3].at == Point { x: car.x - seat_width, y: 150.0 }
}

test "the queue stands in the order that it will board, from the tracks outward" {
  town = hamlet([(0, 1), (0, 1), (0, 1), (0, 2), (0, 1), (0, 2)])
  queue = at_rest(Layout(town), town).riders[3..].map(rider => rider.at.x)
  expect queue[0] < queue[1] < queue[2]
}
