const lower = 0
const upper = 1
const express = 2

const network: List<Line> = [
  Line { bottom: 0, top: 1, seats: 2, tank: 3 },
  Line { bottom: 1, top: 2, seats: 2, tank: 3 },
  Line { bottom: 0, top: 2, seats: 1, tank: 3 },
]

fn seated(trips: [(Size, Size)]) -> List<Rider> {
  var riders = trips.map(((at, home)) => Rider { at, home })
  board(network, edit riders)
  riders
}

test "a rider boards the car that goes their way, and nobody boards at home" {
  expect seated([(1, 0), (1, 2), (1, 1)]).map(rider => rider.aboard) == [lower, upper, none]
}

test "nobody takes an express that would run past their terrace" {
  expect seated([(0, 1), (2, 1)]).map(rider => rider.aboard) == [lower, upper]
}

test "the express fills first, then the stopping line, and the rest wait" {
  riders = seated([(0, 2), (0, 2), (0, 2), (0, 2)])
  expect riders.map(rider => rider.aboard) == [express, lower, lower, none]
}

test "riders change lines on arrival, and whoever waited takes the car that came" {
  var riders = seated([(0, 2), (0, 2), (0, 1), (0, 1), (1, 0)])
  carry(network, edit riders, lower)
  expect riders.map(rider => rider.at) == [0, 1, 1, 0, 0]
  expect riders.map(rider => rider.aboard) == [express, upper, none, lower, none]
}

test "a heavy rider takes one seat and weighs two buckets" {
  var riders: List<Rider> = [Rider { at: 0, home: 1, weight: 2 }, Rider { at: 0, home: 1 }]
  board(network, edit riders)
  expect head_count(riders, lower, 0) == 2
  expect (load(riders, lower, 0), load(riders, lower, 1)) == (3, 0)
}

test "when there are too few seats, the order of the list decides what the car weighs" {
  (light, porter) = (Rider { at: 0, home: 1 }, Rider { at: 0, home: 1, weight: 2 })
  var porter_first: List<Rider> = [porter, light, light]
  var porter_last: List<Rider> = [light, light, porter]
  board(network, edit porter_first)
  board(network, edit porter_last)
  expect (load(porter_first, lower, 0), load(porter_last, lower, 0)) == (3, 2)
}

test "someone earlier in the list unseats nobody, but boards ahead of one who has waited longer" {
  var riders = seated([(0, 2), (0, 2), (1, 2), (1, 2), (1, 2), (1, 2)])
  carry(network, edit riders, lower)
  expect riders.map(rider => rider.aboard) == [express, none, upper, upper, none, none]
  carry(network, edit riders, upper)
  expect riders.map(rider => rider.aboard) == [express, upper, none, none, upper, none]
}

test "a rider stays in the stopping car when a seat comes free on the express" {
  var riders = seated([(0, 2), (0, 2)])
  carry(network, edit riders, express)
  expect riders.map(rider => rider.aboard) == [none, lower]
}
