import random
import ../coast/generator { generate }
import ../rules/line { Line }
import ../rules/town { Cistern }

const high = 0
const stopping = 1
const express = 2

// The high line lands at terrace 2, whose cistern the other two share. That has one bucket of two.
fn junction() -> Town {
  Town(
    [(0, 0), (2, 0), (2, 1), (8, 8)].map(((capacity, water)) => Cistern { capacity, water }),
    [(2, 3), (1, 2), (0, 2)].map(((bottom, top)) => Line { bottom, top, seats: 2, tank: 3 }),
    [],
  )
}

fn end_of(start: Town, moves: [Move]) -> Town { start.after(moves) else panic("refused") }

fn call_back(start: Town, moves: [Move]) -> List<Move> {
  called_back(start, moves, latest_release(moves) else panic("there's no release"))
}

// The water in each car, in the shared cistern and in the sea.
fn water_after_call_back(moves: [Move]) -> (List<Size>, Size, Int) {
  town = end_of(junction(), call_back(junction(), moves))
  (town.lines.map(line => line.water), town.cisterns[2].water, town.sea)
}

const one_down: List<Move> = [:fill(high), :release(high)]

test "the line keeps what it set off with, and another keeps what it holds now" {
  moves = one_down + [:fill(high), :fill(high), :fill(express)]
  expect call_back(junction(), moves) == [:fill(high), :fill(express)]
}

test "water that went from one car to its neighbor stays there, though it went by a dry cistern" {
  moves = [Move.fill(express)] + one_down + [:fill(stopping), :drain(express)]
  expect water_after_call_back(moves) == ([1, 1, 0], 0, 0)
}

test "cars at the landing give back just what its cistern lacks, the later letter first" {
  expect water_after_call_back(one_down + [:fill(express), :fill(express)]) == ([1, 0, 1], 0, 0)
  expect water_after_call_back(one_down + [:fill(express), :fill(stopping)]) == ([1, 1, 0], 0, 0)
}

test "a car keeps what it held before the release, whatever its neighbor took" {
  moves = [Move.fill(express)] + one_down + [:fill(stopping)]
  expect water_after_call_back(moves) == ([1, 0, 1], 0, 0)
}

test "what the line's cistern has no room for goes back to the car that took its place" {
  parked: List<Move> = [:fill(stopping), :fill(high), :fill(high), :release(high), :fill(express)]
  moves = parked + one_down + [:release(express), :fill(express), :drain(stopping)]
  expect end_of(junction(), moves).lines.map(line => line.water) == [0, 0, 1]
  expect water_after_call_back(moves) == ([0, 1, 1], 2, 0)
}

// The slow model makes no moves. It starts from the town as it is now, gives the car the water that
// it set off with, pours back what it holds, and takes from the landing what the release gave it.
// Then it mends any cistern that's out of range. It returns the cars' water, the cisterns' and
// whether it mended one.
fn water_by_sums(start: Town, moves: [Move], release: Size) -> (List<Int>, List<Int>, Bool) {
  (before, landed) = (end_of(start, moves[..release]), end_of(start, moves[..release + 1]))
  (now, called) = (end_of(start, moves), moves[release].line())
  line = now.lines[called]
  var cars = now.lines.map(car => Int(car.water)), is_mended = false
  var levels = now.cisterns.map(cistern => Int(cistern.water))
  cars[called] = before.lines[called].water
  levels[line.top] += line.water
  levels[line.bottom] -= landed.cisterns[line.bottom].water - before.cisterns[line.bottom].water

  for i, other in reverse before.lines {
    while levels[other.top] < 0 and cars[i] > other.water {
      cars[i] -= 1
      levels[other.top] += 1
      is_mended = true
    }

    while levels[other.top] > now.cisterns[other.top].capacity and cars[i] < other.water {
      cars[i] += 1
      levels[other.top] -= 1
      is_mended = true
    }
  }

  (cars, levels, is_mended)
}

test "in random games, each call back leaves the water where plain sums would" {
  set_time_limit(120s)
  number = each(0, 1, 10, 42)
  start = if number == 0 { junction() } else { generate(number).start }
  var rng = random.new(number), calls = 0, mended = 0
  for _ in 0..50 {
    var moves = List<Move>()
    for _ in 0..100 {
      line = rng.below(start.lines.size)
      move = [Move.fill(line), Move.fill(line), Move.drain(line), Move.release(line)][rng.below(4)]
      if start.after(moves + [move]) is not none { moves.push(move) }
      if rng.chance(0.9) { continue }

      release = latest_release(moves) else continue
      before = end_of(start, moves[..release])
      (cars, levels, is_mended) = water_by_sums(start, moves, release)
      moves = call_back(start, moves)
      back = end_of(start, moves)
      expect back.lines.map(car => Int(car.water)) == cars
      expect back.cisterns.map(cistern => Int(cistern.water)) == levels
      expect (back.riders, back.sea, back.releases) == (before.riders, before.sea, before.releases)
      calls += 1
      if is_mended { mended += 1 }
    }
  }

  expect 0 < mended < calls / 2
}
