// Where everything that can move is drawn, at one moment.
import ../rules/town { Town }
import ./layout { Layout, Point, seat_width }

const queue_gap = 23.0

pub data CarPose { at: Point, water: F64 }

pub data PairPose { left: CarPose, right: CarPose }

// A rider who has gone indoors has no opacity.
pub data RiderPose { at: Point, opacity: F64 = 1.0 }

pub data Pose { pairs: List<PairPose>, riders: List<RiderPose>, cisterns: List<F64> }

pub fn at_rest(layout: Layout, town: Town) -> Pose {
  Pose {
    pairs: List.filled_by(town.lines.size, line => PairPose {
      left: parked_car(layout, town, line, true),
      right: parked_car(layout, town, line, false),
    }),
    riders: List.filled_by(town.riders.size, index => standing_rider(layout, town, index)),
    cisterns: town.cisterns.map(cistern => F64(cistern.water)),
  }
}

fn parked_car(layout: Layout, town: Town, index: Size, is_left: Bool) -> CarPose {
  line = town.lines[index]
  if is_left == line.is_left_car_up {
    CarPose { at: layout.berth(index, line, line.top, is_left), water: F64(line.water) }
  } else {
    CarPose { at: layout.berth(index, line, line.bottom, is_left), water: 0.0 }
  }
}

// A rider is in a seat, at their door or in the queue, behind those who come before them.
fn standing_rider(layout: Layout, town: Town, index: Size) -> RiderPose {
  rider = town.riders[index]
  place = town.riders[..index].count(other => {
    other.at == rider.at and other.aboard == rider.aboard and other.is_home() == rider.is_home()
  })

  if rider.is_home() {
    return RiderPose { at: layout.at(rider.at, layout.door_of(place)), opacity: 0.0 }
  }

  aboard = rider.aboard else return RiderPose {
    at: layout.at(rider.at, layout.street + (F64(place) + 0.8) * queue_gap),
  }

  line = town.lines[aboard]
  car = layout.berth(aboard, line, rider.at, line.is_left_car_at(rider.at))
  RiderPose {
    at: Point { ..car, x: car.x + (F64(place) - F64(line.seats - 1) / 2.0) * seat_width },
  }
}
