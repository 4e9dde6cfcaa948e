// A preview's marks: dashed outlines where things would end up, with a pin over each rider's.
import ../rules/preview { Outcome }
import ./layout { Layout, Point, bucket_height, car_width, cistern_middle }
import ./pose { at_rest }

const pin_size = 40.0

// From the foot of a cistern. It's on the seaward side, where no rider goes, and above the place
// for a warning sign.
const beside_cistern = Point { x: -70.0, y: -72.0 }

// A pin is above the head of anyone who's there now. `tier` lifts it clear of its neighbors.
data Ghost { key rider: Size, at: Point, tier: Int }

fn ghosts_of(layout: Layout, outcome: Outcome) -> List<Ghost> {
  pose = at_rest(layout, outcome.after)
  var ghosts = List<Ghost>()
  for journey in outcome.journeys {
    at = pose.riders[journey.rider].at
    near = ghosts.filter(other => other.at.y == at.y and (other.at.x - at.x).abs() < pin_size)
    var tier = 0
    while near.any(other => other.tier == tier) { tier += 1 }
    ghosts.push(Ghost { rider: journey.rider, at, tier })
  }

  // The tall ones are drawn first, so that their stems pass behind the rest.
  ghosts.sorted_by(ghost => -ghost.tier)
}

pub view Ghosts(layout: Layout, outcome: Outcome) {
  live line = outcome.after.lines[outcome.line]

  <g class="ghosts">
    for terrace in [@line.top, @line.bottom] {
      is_left = @line.is_left_car_at(terrace)
      <rect
        class="outline berth"
        transform={layout.berth(outcome.line, @line, terrace, is_left).translation()}
        x={-car_width(@line) / 2.0}
        y="-52"
        width={car_width(@line)}
        height="79"
        rx="5"
      />
    }
    for ghost in ghosts_of(layout, outcome) {
      home = outcome.after.riders[ghost.rider].home
      height = 64.0 + F64(ghost.tier) * pin_size
      <g class="ghost-rider" transform={ghost.at.translation()}>
        <path class="outline" d="M-10 0v-15q0-7 6-8a6.5 6.5 0 1 1 8 0q6 1 6 8v15z"/>
        <path class="stem" d="M0-36V{-height}"/>
        <circle class="pin" cy={-height} r={pin_size / 2.0 - 2.0}/>
        <text y={9.0 - height}>{home + 1}</text>
      </g>
    }
    if outcome.to_cistern > 0 {
      top = F64(outcome.after.cisterns[@line.bottom].water) * -bucket_height
      <g class="to-cistern" transform={layout.at(@line.bottom, cistern_middle).translation()}>
        <rect
          class="outline"
          x="-34"
          y={top}
          width="68"
          height={F64(outcome.to_cistern) * bucket_height}
        />
        <Gain at={beside_cistern} buckets={outcome.to_cistern}/>
      </g>
    }
    if outcome.to_sea > 0 {
      <g class="to-sea">
        <Gain at={Point { x: 60.0, y: layout.sea_level() + 14.0 }} buckets={outcome.to_sea}/>
      </g>
    }
  </g>
}

view Gain(at: Point, buckets: Int) {
  <g transform={at.translation()}>
    <path class="pin" d="M0-38q24 26 24 38a24 22 0 0 1-48 0q0-12 24-38z"/>
    <text y="9">"+{buckets}"</text>
  </g>
}
