// How a move plays out in the picture. The rules have already decided it, so this only goes from
// the town before the move to the town after it.
import ../rules/town { Move, Town }
import ./layout { Layout, Point, bucket_height, cistern_middle, pipe_depth }
import ./pose { CarPose, PairPose, Pose, RiderPose, at_rest }

// A release spends this share of its time on the ride, and the rest on unloading.
const ride_share = 0.58

// `progress` goes from 0 to 1.
pub data Motion { before: Town, move: Move, after: Town, progress: F64 = 0.0 }

// Water that's on its way, as an SVG path.
pub data Stream { path: Text, splash: Point? = none }

pub fn Motion.seconds(self) -> F64 {
  if @move is :release(_) { 2.5 } else { 0.35 }
}

pub fn Motion.is_riding(self) -> Bool { @move is :release(_) and @progress < ride_share }

pub fn Motion.pose(self, layout: Layout) -> Pose {
  (start, end) = (at_rest(layout, @before), at_rest(layout, @after))
  :release(line) = @move else return blend(start, end, @progress)

  arrival = @on_arrival(start, end, line)
  if @is_riding() {
    blend(start, arrival, eased(@progress / ride_share))
  } else {
    blend(arrival, end, eased((@progress - ride_share) / (1.0 - ride_share)))
  }
}

// The cars have changed ends, with their riders and their water still in them.
fn Motion.on_arrival(self, start: Pose, end: Pose, index: Size) -> Pose {
  (from, to) = (start.pairs[index], end.pairs[index])
  line = @before.lines[index]

  var pose = start
  pose.pairs[index].left.at = to.left.at
  pose.pairs[index].right.at = to.right.at
  for i, rider in @before.riders {
    if rider.aboard != index { continue }
    is_left = line.is_left_car_at(rider.at)
    (was, now) = if is_left { (from.left.at, to.left.at) } else { (from.right.at, to.right.at) }
    pose.riders[i].at = Point { x: start.riders[i].at.x + now.x - was.x, y: now.y }
  }

  pose
}

pub fn Motion.streams(self, layout: Layout) -> List<Stream> {
  if @is_riding() { return [] }
  index = @move.line()
  line = @before.lines[index]
  terrace = if @move is :release(_) { line.bottom } else { line.top }
  car = layout.berth(index, line, terrace, line.is_left_car_up)
  tank = Point { ..car, y: car.y + 26.0 }
  capacity = @before.cisterns[terrace].capacity
  outlet = layout.at(terrace, cistern_middle)
  brim = Point { x: outlet.x - 30.0, y: outlet.y - F64(capacity) * bucket_height }

  match @move {
    :fill(_) => [piped(outlet, tank, car.y)]
    :drain(_) => [piped(tank, outlet, car.y)]
    :release(_) if line.water == 0 => []
    :release(_) if capacity == 0 => [fall(tank, Point { x: car.x - 60.0, y: layout.sea_level() })]
    :release(_) if @after.sea == @before.sea => [piped(tank, outlet, car.y)]
    :release(_) => [piped(tank, outlet, car.y), fall(brim, Point { x: 4.0, y: layout.sea_level() })]
  }
}

// By way of the pipe that runs under a terrace whose floor is at `floor`.
fn piped(from: Point, to: Point, floor: F64) -> Stream {
  Stream { path: "M{from.x} {from.y}V{floor + pipe_depth}H{to.x}V{to.y}" }
}

fn fall(from: Point, to: Point) -> Stream {
  Stream { path: "M{from.x} {from.y}Q{to.x} {from.y - 20.0} {to.x} {to.y + 8.0}", splash: to }
}

fn eased(t: F64) -> F64 { t * t * (3.0 - 2.0 * t) }

fn mix(a: F64, b: F64, t: F64) -> F64 { a + (b - a) * t }

fn mix_points(a: Point, b: Point, t: F64) -> Point {
  Point { x: mix(a.x, b.x, t), y: mix(a.y, b.y, t) }
}

fn mix_cars(a: CarPose, b: CarPose, t: F64) -> CarPose {
  CarPose { at: mix_points(a.at, b.at, t), water: mix(a.water, b.water, t) }
}

// A rider who's going indoors fades only once they're near the door.
fn mix_riders(a: RiderPose, b: RiderPose, t: F64) -> RiderPose {
  RiderPose {
    at: mix_points(a.at, b.at, t),
    opacity: mix(a.opacity, b.opacity, max(0.0, t * 8.0 - 7.0)),
  }
}

fn blend(a: Pose, b: Pose, t: F64) -> Pose {
  Pose {
    pairs: List.filled_by(a.pairs.size, i => PairPose {
      left: mix_cars(a.pairs[i].left, b.pairs[i].left, t),
      right: mix_cars(a.pairs[i].right, b.pairs[i].right, t),
    }),
    riders: List.filled_by(a.riders.size, i => mix_riders(a.riders[i], b.riders[i], t)),
    cisterns: List.filled_by(a.cisterns.size, i => mix(a.cisterns[i], b.cisterns[i], t)),
  }
}
