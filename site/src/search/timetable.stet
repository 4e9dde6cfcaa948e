// Every way that the riders can come to be spread over a town. Where they go doesn't depend on how
// much water drives a car, so the search works this out once, and then only has to follow the
// water.
import ../rules/line { Line }
import ../rules/riders { Rider, are_well_seated, carry, load }
import ../rules/town { Town }

// Releasing `line` with at least `need` buckets leads to the stage `next`.
pub data Run { line: Size, need: Int, next: Size }

// `fewest` is how many releases would get everyone home if water were free, or none if even that
// wouldn't. No real plan can be shorter.
pub data Stage { runs: List<Run> = [], fewest: Int? = none }

type Timetable { stages: List<Stage> = [], known: Map<List<Rider>, Size> = Map() }

// The first stage is the town as it is.
pub fn stages_of(town: Town) -> List<Stage> {
  var timetable = Timetable {}
  _ = timetable.visit(town.lines, town.riders)
  timetable.stages
}

// Riders only ever get nearer to home, so the only way back to a stage is a run with empty cars.
fn Timetable.visit(edit self, lines: [Line], riders: List<Rider>) -> Size {
  proved require are_well_seated(lines, riders)

  if @known.get(riders) is some(known) { return known }
  here = @stages.size
  @known[riders] = here
  @stages.push(Stage {})
  if riders.all(rider => rider.is_home()) {
    @stages[here].fewest = 0
    return here
  }

  var runs = List<Run>()
  for index, line in lines {
    need = max(0, load(riders, index, line.bottom) - load(riders, index, line.top) + 1)
    if need > line.tank { continue }
    var moved = copy riders
    carry(lines, edit moved, index)
    runs.push(Run { line: index, need, next: @visit(lines, moved) })
  }

  fewest = runs.filter_map(run => @stages[run.next].fewest).min().map(rest => rest + 1)
  @stages[here] = Stage { runs, fewest }
  here
}
