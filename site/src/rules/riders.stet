// The passengers, and how they choose their cars. Nothing here depends on the water.
import ./line { Line }

// `aboard` is the line whose car they sit in, at the terrace `at`. Weight is counted in buckets.
pub data Rider { at: Size, home: Size, weight: Weight = 1, aboard: Size? = none }

pub type Weight = Int where 1 <= it <= 2

pub fn Rider.is_home(self) -> Bool { @at == @home }

pub fn Rider.is_porter(self) -> Bool { @weight > 1 }

pub fn Rider.is_in_car(self, line: Int, terrace: Int) -> Bool { @aboard == line and @at == terrace }

// The weight of the riders in the car that a line has at this terrace.
pub fn load(riders: [Rider], line: Int, terrace: Int) -> Int {
  claim result == riders.filter(r => r.at == terrace and r.aboard == line).sum(r => r.weight)

  riders.sum(rider => if rider.is_in_car(line, terrace) { rider.weight } else { 0 })
}

// The fewest buckets in all that would move a line.
pub fn need_of(lines: [Line], riders: [Rider], line: Size) -> Int {
  require line < lines.size

  max(0, load(riders, line, lines[line].bottom) - load(riders, line, lines[line].top) + 1)
}

pub fn head_count(riders: [Rider], line: Int, terrace: Int) -> Int {
  claim result == riders.filter(r => r.at == terrace and r.aboard == line).size

  riders.count(rider => rider.is_in_car(line, terrace))
}

// Those who are waiting at a terrace, by their places in the list, which is the order of boarding.
pub fn queue_at(riders: [Rider], terrace: Size) -> List<Size> {
  claim every i, rider in riders {
    result.has(i) == (rider.at == terrace and rider.home != terrace and rider.aboard is none)
  }

  claim every i in result { i < riders.size }
  claim every place in 1..result.size { result[place - 1] < result[place] }

  var queue = List<Size>()
  for i, rider in riders {
    if rider.at == terrace and rider.aboard is none and not rider.is_home() { queue.push(i) }
  }

  queue
}

pub spec fn is_on_course(lines: [Line], rider: Rider) -> Bool {
  line = rider.aboard else return true
  line < lines.size and lines[line].goes_toward(rider.at, rider.home)
}

// Everyone who's in a car is headed home, and has a seat.
pub spec fn are_well_seated(lines: [Line], riders: [Rider]) -> Bool {
  every rider in riders { is_on_course(lines, rider) } and every line in 0..lines.size {
    every terrace: Int { head_count(riders, line, terrace) <= lines[line].seats }
  }
}

fn would_board(lines: [Line], riders: [Rider], rider: Rider, line: Size) -> Bool {
  lines[line].goes_toward(rider.at, rider.home)
    and head_count(riders, line, rider.at) < lines[line].seats
}

// Nobody waits beside a free seat that's going their way.
pub spec fn is_nobody_left_out(lines: [Line], riders: [Rider]) -> Bool {
  every rider in riders {
    rider.aboard is not none or every index, line in lines {
      if line.goes_toward(rider.at, rider.home) {
        head_count(riders, index, rider.at) >= line.seats
      }
    }
  }
}

// Of two lines, a rider prefers the one that goes further, or else the one that's listed first.
spec fn is_preferred(lines: [Line], line: Size, other: Size) -> Bool {
  lead = (lines[line].top - lines[line].bottom) - (lines[other].top - lines[other].bottom)
  lead > 0 or (lead == 0 and line <= other)
}

spec fn has_seat_for(lines: [Line], riders: [Rider], rider: Rider, line: Size) -> Bool {
  line < lines.size
    and lines[line].goes_toward(rider.at, rider.home)
    and riders.count(other => other.aboard == line and other.at == rider.at) < lines[line].seats
}

// A rider who has a seat keeps it. One who's waiting takes the best that's free, if any is.
spec fn has_had_turn(lines: [Line], riders: [Rider], was: Rider, now: Rider) -> Bool {
  if was.aboard is not none { return now == was }
  now == Rider { ..was, aboard: now.aboard }
    and (if now.aboard is some(line) { has_seat_for(lines, riders, was, line) })
    and every other in 0..lines.size {
      if has_seat_for(lines, riders, was, other) {
        now.aboard is some(line) and is_preferred(lines, line, other)
      }
    }
}

// The whole rule for boarding: each rider has their turn, after those before them in the list.
pub spec fn have_boarded(lines: [Line], before: [Rider], after: [Rider]) -> Bool {
  opaque

  claim if result { after.size == before.size }

  after.size == before.size and every i in 0..before.size {
    has_had_turn(lines, after[..i] + before[i..], before[i], after[i])
  }
}

// A rider takes the free seat that goes furthest toward home.
fn choose_line(lines: [Line], riders: [Rider], rider: Rider) -> Size? {
  claim if result is some(line) {
    line < lines.size and would_board(lines, riders, rider, line)
  }

  claim if result is some(line) {
    every other in 0..lines.size {
      if would_board(lines, riders, rider, other) { is_preferred(lines, line, other) }
    }
  }

  claim if result is none {
    every line in 0..lines.size { not would_board(lines, riders, rider, line) }
  }

  var choice: Size? = none, longest = 0
  for index, line in lines {
    invariant if choice is some(best) {
      best < index and longest == lines[best].top - lines[best].bottom
    } else {
      longest == 0
    }

    invariant every other in 0..index {
      if would_board(lines, riders, rider, other) {
        choice is some(best) and is_preferred(lines, best, other)
      }
    }

    if would_board(lines, riders, rider, index) and line.top - line.bottom > longest {
      choice = index
      longest = line.top - line.bottom
    }
  }

  choice
}

// Seats those who are waiting, in the order of the list.
pub fn board(lines: [Line], edit riders: List<Rider>) {
  proved require are_well_seated(lines, riders)
  claim are_well_seated(lines, riders) and is_nobody_left_out(lines, riders)
  claim riders.size == old riders.size
  claim every i, was in old riders { riders[i] == Rider { ..was, aboard: riders[i].aboard } }
  claim have_boarded(lines, old riders, riders)

  // Nobody loses a seat that they have.
  claim every i, was in old riders { was.aboard is none or riders[i] == was }

  // Nobody is left behind while someone later in the list takes a seat that would have suited them.
  claim every later, was in old riders {
    if was.aboard is none and riders[later].aboard is some(line) {
      every earlier in 0..later {
        riders[earlier].aboard is not none
          or riders[earlier].at != was.at
          or not lines[line].goes_toward(was.at, riders[earlier].home)
      }
    }
  }

  spec before = riders
  for i in 0..riders.size {
    // Those before i have had their turn, and the rest are as they were.
    invariant every done in 0..i {
      has_had_turn(lines, riders[..done] + before[done..], before[done], riders[done])
    }

    invariant riders[i..] == before[i..]

    spec seen = riders
    if riders[i].aboard is none { riders[i].aboard = choose_line(lines, riders, riders[i]) }

    // Rider i has now had their turn, which left those before them alone.
    prove has_had_turn(lines, seen, before[i], riders[i])
    prove every done in 0..=i { riders[..done] == seen[..done] }
  }
}

// The riders just after a line's cars have changed ends, and everyone in them has got out.
pub spec fn set_down(lines: [Line], riders: [Rider], line: Size) -> [Rider] {
  require line < lines.size
  claim result.size == riders.size

  riders.map(rider => if rider.aboard == line {
    Rider { ..rider, at: lines[line].other_end(rider.at), aboard: none }
  } else {
    rider
  })
}

// How many terraces the riders have still to travel, between them.
pub spec fn distance_left(riders: [Rider]) -> Int {
  riders.sum(rider => (rider.home - rider.at).abs())
}

// Takes the riders of both of a line's cars to the other end, where they change by themselves.
pub fn carry(lines: [Line], edit riders: List<Rider>, line: Size) {
  require line < lines.size
  proved require are_well_seated(lines, riders)
  claim are_well_seated(lines, riders) and is_nobody_left_out(lines, riders)
  claim riders.size == old riders.size
  claim every i, was in old riders {
    riders[i].home == was.home
      and riders[i].weight == was.weight
      and riders[i].at == if was.aboard == line { lines[line].other_end(was.at) } else { was.at }
  }

  claim every i, was in old riders { was.aboard is none or was.aboard == line or riders[i] == was }
  claim have_boarded(lines, set_down(lines, old riders, line), riders)

  // Unless both cars are empty, somebody gets nearer to home.
  claim if is_nobody_left_out(lines, old riders) {
    riders == old riders or distance_left(riders) < distance_left(old riders)
  }

  for edit rider in riders {
    if rider.aboard == line {
      rider.at = lines[line].other_end(rider.at)
      rider.aboard = none
    }
  }

  prove riders == set_down(lines, old riders, line)
  board(lines, edit riders)
}

// The rule for boarding leaves nothing open, and doesn't look at the water.
pub proof fn boarding_is_decided(
  lines: [Line],
  others: [Line],
  before: [Rider],
  a: [Rider],
  b: [Rider],
) {
  require others.size == lines.size
  require every i, line in lines {
    others[i].bottom == line.bottom and others[i].top == line.top and others[i].seats == line.seats
  }

  require have_boarded(lines, before, a) and have_boarded(others, before, b)
  claim a == b

  prove every i in 0..=before.size { a[..i] == b[..i] }
}
