// The passengers, and how they choose their cars. Nothing here depends on the water.
import ./line { Line }

// `aboard` is the line whose car they sit in, at the terrace `at`. Weight is counted in buckets.
pub data Rider { at: Size, home: Size, weight: Weight = 1, aboard: Size? = none }

pub type Weight = Int where 1 <= it <= 2

pub fn Rider.is_home(self) -> Bool { @at == @home }

pub fn Rider.is_in_car(self, line: Int, terrace: Int) -> Bool { @aboard == line and @at == terrace }

// The weight of the riders in the car that a line has at this terrace.
pub fn load(riders: [Rider], line: Int, terrace: Int) -> Int {
  claim result == riders.filter(r => r.at == terrace and r.aboard == line).sum(r => r.weight)

  riders.sum(rider => if rider.is_in_car(line, terrace) { rider.weight } else { 0 })
}

pub fn head_count(riders: [Rider], line: Int, terrace: Int) -> Int {
  claim result == riders.filter(r => r.at == terrace and r.aboard == line).size

  riders.count(rider => rider.is_in_car(line, terrace))
}

pub spec fn is_on_course(lines: [Line], rider: Rider) -> Bool {
  line = rider.aboard else return true
  line < lines.size and lines[line].goes_toward(rider.at, rider.home)
}

// Everyone who's in a car is headed home, and has a seat.
pub spec fn are_well_seated(lines: [Line], riders: [Rider]) -> Bool {
  every rider in riders { is_on_course(lines, rider) } and every line in 0..lines.size {
    every terrace: Int { head_count(riders, line, terrace) <= lines[line].seats }
  }
}

fn would_board(lines: [Line], riders: [Rider], rider: Rider, line: Size) -> Bool {
  lines[line].goes_toward(rider.at, rider.home)
    and head_count(riders, line, rider.at) < lines[line].seats
}

// Nobody waits beside a free seat that's going their way.
pub spec fn is_nobody_left_out(lines: [Line], riders: [Rider]) -> Bool {
  every rider in riders {
    rider.aboard is not none or every index, line in lines {
      if line.goes_toward(rider.at, rider.home) {
        head_count(riders, index, rider.at) >= line.seats
      }
    }
  }
}

// A rider takes the free seat that goes furthest toward home.
fn choose_line(lines: [Line], riders: [Rider], rider: Rider) -> Size? {
  claim if result is some(line) {
    line < lines.size and would_board(lines, riders, rider, line)
  }

  claim if result is none {
    every line in 0..lines.size { not would_board(lines, riders, rider, line) }
  }

  var choice: Size? = none, longest = 0
  for index, line in lines {
    if would_board(lines, riders, rider, index) and line.top - line.bottom > longest {
      choice = index
      longest = line.top - line.bottom
    }
  }

  choice
}

// Seats those who are waiting, in the order of the list.
pub fn board(lines: [Line], edit riders: List<Rider>) {
  proved require are_well_seated(lines, riders)
  claim are_well_seated(lines, riders) and is_nobody_left_out(lines, riders)
  claim riders.size == old riders.size
  claim every i, was in old riders { riders[i] == Rider { ..was, aboard: riders[i].aboard } }

  for i in 0..riders.size {
    if riders[i].aboard is none { riders[i].aboard = choose_line(lines, riders, riders[i]) }
  }
}

// Takes the riders of both of a line's cars to the other end, where they change by themselves.
pub fn carry(lines: [Line], edit riders: List<Rider>, line: Size) {
  require line < lines.size
  proved require are_well_seated(lines, riders)
  claim are_well_seated(lines, riders) and is_nobody_left_out(lines, riders)
  claim riders.size == old riders.size
  claim every i, was in old riders {
    riders[i].home == was.home
      and riders[i].weight == was.weight
      and riders[i].at == if was.aboard == line { lines[line].other_end(was.at) } else { was.at }
  }

  for edit rider in riders {
    if rider.aboard == line {
      rider.at = lines[line].other_end(rider.at)
      rider.aboard = none
    }
  }

  board(lines, edit riders)
}
