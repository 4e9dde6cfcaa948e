// A line is two cars on one cable. Between releases, one is at each end.

// Terraces are numbered from 0, at the sea. Only the upper car ever stands with water in its tank,
// since a car empties as it arrives at the bottom.
pub data Line {
  bottom: Size,
  top: Size,
  seats: Size,
  tank: Size,
  water: Size = 0,
  is_left_car_up: Bool = true,
} where bottom < top and water <= tank

// An express passes at least one terrace without stopping.
pub fn Line.is_express(self) -> Bool { @top - @bottom > 1 }

// Whether it's the left car that stands at this end. If not, it's the right one.
pub fn Line.is_left_car_at(self, terrace: Size) -> Bool {
  if terrace == @top { @is_left_car_up } else { not @is_left_car_up }
}

// Where the car that stands at this end will arrive.
pub fn Line.other_end(self, terrace: Size) -> Size {
  claim if terrace == @top or terrace == @bottom { result + terrace == @top + @bottom }

  if terrace == @top { @bottom } else { @top }
}

// Whether a car that leaves `from` is getting nearer to `home` for the whole of its trip. One that
// would run past home spends the rest of the trip going away from it, so it doesn't count.
pub fn Line.goes_toward(self, from: Size, home: Size) -> Bool {
  claim result
    == ((from == @top or from == @bottom)
      and (from < @other_end(from) <= home or home <= @other_end(from) < from))

  (from == @bottom and home >= @top) or (from == @top and home <= @bottom)
}
