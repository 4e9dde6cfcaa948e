// A town that's small enough to work out by hand.
import ./line { Line }
import ./riders { Rider }
import ./town { Cistern, Town }

pub const lower = 0
pub const upper = 1

// It has three terraces. The quay's cistern holds nothing, the middle one is empty, and the top one
// is full. Each trip is a rider's start and home.
pub fn hamlet(trips: [(Size, Size)], water: Size = 4, middle: Size = 2) -> Town {
  Town(
    [Cistern { capacity: 0 }, Cistern { capacity: middle }, Cistern { capacity: water, water }],
    [Line { bottom: 0, top: 1, seats: 3, tank: 3 }, Line { bottom: 1, top: 2, seats: 3, tank: 3 }],
    trips.map(((at, home)) => Rider { at, home }),
  )
}
