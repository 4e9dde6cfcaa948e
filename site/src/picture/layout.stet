// Where things stand in the picture, in the units of its viewBox. From the sea inland, a terrace
// has its cistern, the tracks, and then a street.
import ../rules/line { Line }
import ../rules/town { Town }

pub const rise = 150.0
pub const seat_width = 22.0
pub const plot_width = 48.0
pub const shelter_width = 82.0

// The height of one bucket in a cistern.
pub const bucket_height = 11.0
pub const cistern_middle = 48.0
pub const pipe_depth = 37.0

// Every rider lives in one of this many houses at the start of their street.
pub const lived_in = 2

// The cliff leans inland by this much for each unit of height.
pub const slope = 0.16

const sky_height = 150.0
const sea_depth = 84.0
const first_track = 108.0
const street_width = 184.0

pub data Point { x: F64, y: F64 }

pub fn Point.translation(self) -> Text { "translate({@x.to_fixed(1)} {@y.to_fixed(1)})" }

// `tracks` has the middle of each line, and `street` where the shelter and the houses begin. Both
// are measured inland from the cliff's edge.
pub data Layout { terraces: Int, tracks: List<F64>, street: F64 }

pub fn car_width(line: Line) -> F64 { F64(line.seats) * seat_width + 10.0 }

pub fn track_width(line: Line) -> F64 { car_width(line) * 2.0 + 20.0 }

// Lines share a column if they have no terrace in common. The stopping lines take the first two in
// turn, and each express has its own.
fn column_of(lines: [Line], index: Size) -> Int {
  if not lines[index].is_express() { return lines[index].bottom % 2 }
  2 + lines[index + 1..].count(line => line.is_express())
}

pub fn Layout.new(town: Town) -> Layout {
  var widths = List.filled(town.lines.size + 2, 0.0)
  for index, line in town.lines {
    column = column_of(town.lines, index)
    widths[column] = max(widths[column], track_width(line))
  }

  tracks = List.filled_by(town.lines.size, index => {
    column = column_of(town.lines, index)
    first_track + widths[..column].sum() + widths[column] / 2.0
  })

  Layout { terraces: town.cisterns.size, tracks, street: first_track + widths.sum() }
}

pub fn Layout.width(self) -> F64 { @at(@terraces - 1, @street + street_width).x }

pub fn Layout.height(self) -> F64 { @at(0, 0.0).y + sea_depth }

pub fn Layout.sea_level(self) -> F64 { @at(0, 0.0).y + 44.0 }

// The point on a terrace's floor that's this far from the cliff's edge.
pub fn Layout.at(self, terrace: Int, inland: F64) -> Point {
  Point {
    x: 24.0 + inland + F64(terrace) * rise * slope,
    y: sky_height + F64(@terraces - 1 - terrace) * rise,
  }
}

// How far inland the nth resident of a terrace lives.
pub fn Layout.door_of(self, resident: Int) -> F64 {
  @street + shelter_width + (F64(resident % lived_in) + 0.6) * plot_width
}

// The middle of a car's floor, while it stands at a terrace.
pub fn Layout.berth(self, index: Size, line: Line, terrace: Int, is_left: Bool) -> Point {
  offset = car_width(line) / 2.0 + 3.0
  @at(terrace, @tracks[index] + if is_left { -offset } else { offset })
}
