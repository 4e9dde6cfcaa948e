// Looking one release ahead. A preview is played by the real rules, on a copy of the town.
import ./riders { Rider, queue_at }
import ./town { Move, Town }

// Where a rider is, at their terrace. The front of a queue is place 1.
pub type Spot = home | aboard(line: Size) | queued(place: Int)

// A rider who'd travel or board, by their place in the town's list.
pub data Journey { key rider: Size, end: Spot }

pub data NeedChange { key line: Size, was: Int, now: Int }

pub data Outcome {
  line: Size,
  added: Size,
  to_cistern: Int,
  to_sea: Int,
  journeys: List<Journey>,
  needs: List<NeedChange>,
  after: Town,
}

pub type Preview =
  | goes(Outcome)
  | tank_too_small(need: Int, tank: Size)
  | cistern_short(missing: Int, level: Size)

spec fn is_in_spot(riders: [Rider], index: Size, spot: Spot) -> Bool {
  index < riders.size and match spot {
    :home => riders[index].at == riders[index].home
    :aboard(line) => riders[index].aboard == line
    :queued(place) => queue_at(riders, riders[index].at).get(place - 1) == index
  }
}

// They're of just those riders who have moved or boarded, and end where each rider is.
spec fn are_journeys(before: [Rider], after: [Rider], journeys: [Journey]) -> Bool {
  (every i, rider in after {
    (before.get(i) != rider) == any journey in journeys { journey.rider == i }
  }) and every journey in journeys { is_in_spot(after, journey.rider, journey.end) }
}

// They're of just those lines whose need has changed, and have the old need and the new.
spec fn are_need_changes(before: Town, after: Town, changes: [NeedChange]) -> Bool {
  after.lines.size == before.lines.size
    and (every line in 0..before.lines.size {
      (before.need(line) != after.need(line)) == any change in changes { change.line == line }
    })
    and every change in changes {
      change.line < before.lines.size
        and change.was == before.need(change.line)
        and change.now == after.need(change.line)
    }
}

// The moves of adding this many buckets to a line, and releasing it.
fn turn_of(line: Size, buckets: Size) -> List<Move> {
  List.filled(buckets, Move.fill(line)) + [:release(line)]
}

pub fn preview_of(town: Town, index: Size) -> Preview {
  require index < town.lines.size
  spec pair = town.lines[index]
  spec wanted = town.need(index)
  spec beside = town.cisterns[pair.top].water

  // It adds the fewest buckets that would do, and gives a reason only if they can't be added.
  claim match result {
    :tank_too_small(all, tank) => all == wanted and tank == pair.tank and all > tank
    :cistern_short(missing, left) =>
      wanted <= pair.tank and missing == wanted - pair.water and left == beside and missing > left
    :goes(outcome) => wanted <= pair.tank
      and outcome.added == max(0, wanted - pair.water)
      and outcome.added <= beside
  }

  // Adding those buckets and releasing does just what it says, to every bucket and every rider.
  claim if result is :goes(outcome) { town.played(turn_of(index, outcome.added)) == outcome.after }
  claim if result is :goes(outcome) {
    outcome.after.cisterns[pair.bottom].water
        == town.cisterns[pair.bottom].water + outcome.to_cistern
      and outcome.after.sea == town.sea + outcome.to_sea
  }

  claim if result is :goes(outcome) {
    are_journeys(town.riders, outcome.after.riders, outcome.journeys)
      and are_need_changes(town, outcome.after, outcome.needs)
  }

  line = town.lines[index]
  (need, level) = (town.need(index), town.cisterns[line.top].water)
  added = town.shortfall(index)
  if need > line.tank { return :tank_too_small(need, line.tank) }
  if added > level { return :cistern_short(added, level) }

  after = town.after(turn_of(index, added)) else panic("the rules refuse a preview")

  :goes(Outcome {
    line: index,
    added,
    to_cistern: after.cisterns[line.bottom].water - town.cisterns[line.bottom].water,
    to_sea: after.sea - town.sea,
    journeys: journeys_between(town.riders, after.riders),
    needs: needs_between(town, after),
    after,
  })
}

fn journeys_between(before: [Rider], after: [Rider]) -> List<Journey> {
  claim are_journeys(before, after, result)

  var journeys = List<Journey>()
  for index, rider in after {
    if rider != before[index] {
      journeys.push(Journey { rider: index, end: spot_of(after, index) })
    }
  }

  journeys
}

fn spot_of(riders: [Rider], index: Size) -> Spot {
  rider = riders[index]
  if rider.is_home() { return :home }
  if rider.aboard is some(line) { return :aboard(line) }
  :queued((queue_at(riders, rider.at).find(index) else panic("a waiting rider has no queue")) + 1)
}

fn needs_between(before: Town, after: Town) -> List<NeedChange> {
  require after.lines.size == before.lines.size
  claim are_need_changes(before, after, result)

  var changes = List<NeedChange>()
  for line in 0..before.lines.size {
    (was, now) = (before.need(line), after.need(line))
    if was != now { changes.push(NeedChange { line, was, now }) }
  }

  changes
}
