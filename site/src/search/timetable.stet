// Every way that the riders can come to be spread over a town. Where they go doesn't depend on how
// much water drives a car, so the search works this out once, and then only has to follow the
// water.
import ../rules/line { Line }
import ../rules/riders {
  Rider, are_well_seated, carry, distance_left, have_boarded, is_nobody_left_out, need_of, set_down,
}
import ../rules/town { Town }

// Releasing `line` with at least `need` buckets leads to the stage `next`.
pub data Run { line: Size, need: Int, next: Size }

// `fewest` is how many releases would get everyone home if water were free, or none if even that
// wouldn't. No real plan can be shorter.
pub data Stage { riders: ProofOnly<List<Rider>>, runs: List<Run> = [], fewest: Int? = none }

// The fewest buckets that make a line's upper car the heavier.
pub spec fn ballast(lines: [Line], riders: [Rider], line: Size) -> Int {
  require line < lines.size

  upper = riders.filter(r => r.at == lines[line].top and r.aboard == line).sum(r => r.weight)
  lower = riders.filter(r => r.at == lines[line].bottom and r.aboard == line).sum(r => r.weight)
  max(0, lower - upper + 1)
}

// A run needs the water that the rules ask for, and leaves the riders where the rules would.
pub spec fn is_true_run(lines: [Line], from: [Rider], run: Run, to: [Rider]) -> Bool {
  run.line < lines.size
    and run.need == ballast(lines, from, run.line)
    and have_boarded(lines, set_down(lines, from, run.line), to)
    and distance_left(to) <= distance_left(from)
}

// A stage has a run for each line that a full tank would move, until everyone is home. Its `fewest`
// allows for each of them.
pub spec fn is_worked_out(lines: [Line], stages: [Stage], stage: Stage) -> Bool {
  (every run in stage.runs {
    run.next < stages.size
      and is_true_run(lines, stage.riders, run, stages[run.next].riders)
      and if stages[run.next].fewest is some(rest) {
        stage.fewest is some(fewest) and fewest <= rest + 1
      }
  })
    and if stage.riders.all(rider => rider.at == rider.home) {
      stage.fewest == 0
    } else {
      every index, line in lines {
        ballast(lines, stage.riders, index) > line.tank
          or any run in stage.runs { run.line == index }
      }
    }
}

pub spec fn is_timetable(lines: [Line], stages: [Stage]) -> Bool {
  every stage in stages { is_worked_out(lines, stages, stage) }
}

type Timetable { stages: List<Stage> = [], known: Map<List<Rider>, Size> = Map() }
  claim every riders, index in @known { index < @stages.size and @stages[index].riders == riders }

// The first stage is the town as it is.
pub fn stages_of(town: Town) -> List<Stage> {
  claim result.size > 0 and result[0].riders == town.riders
  claim is_timetable(town.lines, result)

  var timetable = Timetable {}
  _ = timetable.visit(town.lines, town.riders)
  timetable.stages
}

// A tank that could lift everyone at once is as good as endless.
pub fn stages_with_endless_tanks(town: Town) -> List<Stage> {
  tank = town.riders.sum(rider => rider.weight) + 1
  var timetable = Timetable {}
  _ = timetable.visit(town.lines.map(line => Line { ..line, tank, water: 0 }), town.riders)
  timetable.stages
}

// Riders only ever get nearer to home, so the only way back to a stage is a run with empty cars.
fn Timetable.visit(edit self, lines: [Line], riders: List<Rider>) -> Size {
  proved require are_well_seated(lines, riders) and is_nobody_left_out(lines, riders)
  claim result < @stages.size and @stages[result].riders == riders
  claim if old @known.has(riders) {
    @stages.size == old @stages.size
  } else {
    result == old @stages.size
  }

  claim every seen, _ in old @known { @known.has(seen) }
  claim @stages.size >= old @stages.size
  claim every i, stage in old @stages { @stages[i] == stage }
  claim every i in (old @stages.size)..@stages.size {
    is_worked_out(lines, @stages, @stages[i])
      and distance_left(@stages[i].riders) <= distance_left(riders)
  }

  if @known.get(riders) is some(known) { return known }
  here = @stages.size
  @known[riders] = here
  @stages.push(Stage { riders: proof_only(riders) })
  if riders.all(rider => rider.is_home()) {
    @stages[here].fewest = 0
    return here
  }

  var runs = List<Run>()
  for index, line in lines {
    invariant here < @stages.size and @stages[here].riders == riders and @known.has(riders)
    invariant every i in here + 1..@stages.size {
      is_worked_out(lines, @stages, @stages[i])
        and distance_left(@stages[i].riders) < distance_left(riders)
    }

    invariant every run in runs {
      run.next < @stages.size and is_true_run(lines, riders, run, @stages[run.next].riders)
    }

    invariant every done in 0..index {
      ballast(lines, riders, done) > lines[done].tank or any run in runs { run.line == done }
    }

    need = need_of(lines, riders, index)
    prove need == ballast(lines, riders, index)
    if need > line.tank { continue }
    var moved = copy riders
    carry(lines, edit moved, index)
    runs.push(Run { line: index, need, next: @visit(lines, moved) })
  }

  fewest = runs.filter_map(run => @stages[run.next].fewest).min().map(rest => rest + 1)
  @stages[here] = Stage { riders: proof_only(riders), runs, fewest }
  here
}
