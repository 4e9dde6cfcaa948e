// The parts of a line: its track, the wheel that its cable runs over, and its cars. Clicking one
// is only a short cut for the buttons on the line's card, which is why they have no role.
import ../names { line_letter }
import ../rules/line { Line }
import ./layout { Layout, Point, car_width, seat_width, slope, track_width }
import ./pose { CarPose, PairPose }

const cabin_height = 56.0
const wheel_height = 84.0

// The point on a track that's this far above another.
fn above(point: Point, height: F64) -> Point {
  Point { x: point.x + height * slope, y: point.y - height }
}

pub fn hub_of(layout: Layout, index: Size, line: Line) -> Point {
  above(layout.at(line.top, layout.tracks[index]), wheel_height)
}

pub view Track(layout: Layout, index: Size, line: Line) {
  live hub = hub_of(layout, index, line)
  live length = layout.at(line.bottom, 0.0).y - @hub.y + 34.0
  live width = track_width(line) - 30.0
  live gauge = car_width(line) / 2.0 + 3.0

  <g transform="{@hub.translation()} matrix(1 0 {-slope} 1 0 0)">
    <rect class="bed" x={-@width / 2.0} y="-4" width={@width} height={@length + 4.0} rx="8"/>
    for i, x in [-@gauge, @gauge] key i {
      <path class="sleepers" d="M{x} 8V{@length - 4.0}"/>
      <path class="rails" d="M{x - 11.0} 0V{@length}M{x + 11.0} 0V{@length}"/>
    }
    for stop in [line.top, line.bottom] {
      <rect
        class="platform terrace-{stop}"
        x={-@width / 2.0 - 1.0}
        y={layout.at(stop, 0.0).y - @hub.y}
        width={@width + 2.0}
        height="7"
      />
    }
    <rect class="beam" x={-@width / 2.0 - 3.0} y="-8" width={@width + 6.0} height="16" rx="5"/>
  </g>
}

pub view Cable(layout: Layout, index: Size, line: Line, pair: PairPose) {
  live top = hub_of(layout, index, line).y

  left = above(pair.left.at, pair.left.at.y - @top)
  right = above(pair.right.at, pair.right.at.y - @top)
  points = [pair.left.at, left, right, pair.right.at].map(point => "{point.x},{point.y}")

  <polyline class="cable" points={points.join(" ")}/>
  <circle class="sheave" cx={left.x + 2.0} cy={@top + 3.0} r="5"/>
  <circle class="sheave" cx={right.x - 3.0} cy={@top + 3.0} r="5"/>
}

// It turns with the cable, and glows when the pair would move.
pub view Wheel(layout: Layout, index: Size, line: Line, pair: PairPose, is_ready: Bool, ...g) {
  <g
    role="presentation"
    class="wheel"
    class.ready={is_ready}
    transform={hub_of(layout, index, line).translation()}
    ...
  >
    <circle class="halo" r="31"/>
    <g transform="rotate({pair.right.at.y * 2.4})">
      <circle class="rim" r="20"/>
      <path class="spokes" d="M-25 0h50M0-25v50M-18-18l36 36M18-18l-36 36"/>
    </g>
    <circle class="hub" r="13"/>
    <text y="6.5">{line_letter(index)}</text>
  </g>
}

// The cabin is above the floor, and the tank hangs under it, with a pane for each bucket.
pub view Car(line: Line, pose: CarPose, ...g) {
  live width = car_width(line)
  live left = -@width / 2.0
  live pane = (@width - 8.0) / F64(line.tank)

  <g
    role="presentation"
    class="car"
    class.express={line.is_express()}
    transform={pose.at.translation()}
    ...
  >
    <path class="wheels" d="M{@left + 13.0} 27h0M{-@left - 13.0} 27h0"/>
    <rect
      class="body"
      x={@left}
      y={4.0 - cabin_height}
      width={@width}
      height={cabin_height + 23.0}
      rx="5"
    />
    <rect class="cabin" x={@left + 3.5} y="-48" width={@width - 7.0} height="48" rx="4"/>
    for seat in 0..line.seats {
      <rect
        class="seat"
        x={@left + 8.0 + F64(seat) * seat_width}
        y="-19"
        width="16"
        height="18"
        rx="5"
      />
    }
    <path class="roof" d="M{@left - 2.0} -49v-3q{@width / 2.0 + 2.0} -13 {@width + 4.0} 0v3z"/>
    <rect class="tank" x={@left + 4.0} y="6" width={@width - 8.0} height="16"/>
    <rect class="ballast" x={@left + 4.0} y="6" width={@pane * pose.water} height="16"/>
    for bar in 1..line.tank {
      <path class="bar" d="M{@left + 4.0 + @pane * F64(bar)} 6v16"/>
    }
  </g>
}
