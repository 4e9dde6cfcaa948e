// What's to blame for a dead end.
import ../rules/line { Line }
import ../rules/town { Town }
import ./stocks { Position, Turn, flow, stocks_of, stores_of, water_range }
import ./timetable { Stage, stages_of, stages_with_endless_tanks }

pub type Culprit = water(terrace: Size) | tanks(lines: List<Size>)

pub fn blames_line(culprit: Culprit?, line: Size) -> Bool {
  culprit is some(:tanks(lines)) and lines.has(line)
}

// The town has to be a dead end. It's none only if some rider has no line that goes their way.
pub fn culprit_of(town: Town) -> Culprit? {
  stages = stages_of(town)
  if stages[0].fewest is none { return :tanks(try overloaded_lines(town)) }
  for terrace in 0..town.cisterns.size {
    if would_endless_water_do(town, stages, terrace) { return :water(terrace) }
  }

  panic("the timetable and the search disagree about endless water")
}

// Whether everyone could get home, given endless water at `highest` and every terrace below it.
// Any way will do, so this isn't steered. The endless stocks are kept at 0, so as not to tell
// positions apart.
fn would_endless_water_do(town: Town, stages: [Stage], highest: Size) -> Bool {
  stores = stores_of(town)
  var seen = Set<Position>()
  var waiting: List<Position> = [Position { stage: 0, stocks: stocks_of(town) }]
  while waiting.pop() is some(reached) {
    var position = reached
    position.stocks[..highest + 1].fill(0)
    fewest = stages[position.stage].fewest else continue
    if fewest == 0 { return true }
    if seen.has(position) { continue }
    for run in stages[position.stage].runs {
      if town.lines[run.line].top <= highest {
        waiting.push(Position { ..position, stage: run.next })
        continue
      }

      (least, most) = water_range(town, stores, position.stocks, run)
      for water in reverse least..most + 1 {
        stocks = flow(town, stores, position.stocks, Turn { line: run.line, water })
        waiting.push(Position { stage: run.next, stocks })
      }
    }

    seen.add(position)
  }

  false
}

// One timetable serves for every set of lines, since a tank only decides which runs can be made.
fn overloaded_lines(town: Town) -> List<Size>? {
  stages = stages_with_endless_tanks(town)
  sets_in_order(town.lines.size)
    .first_where(endless => would_endless_tanks_do(town.lines, stages, endless))
}

// Every set of the lines, the smallest first, and then alphabetically.
fn sets_in_order(lines: Size) -> List<List<Size>> {
  var sets: List<List<Size>> = [[]]
  for line in 0..lines { sets += sets.map(set => set + [line]) }
  sets.sorted_by(set => (set.size, set[..]))
}

// Whether everyone could get home, given endless water, and endless tanks on these lines.
fn would_endless_tanks_do(lines: [Line], stages: [Stage], endless: [Size]) -> Bool {
  var is_seen = List.filled(stages.size, false), waiting: List<Size> = [0]
  while waiting.pop() is some(stage) {
    if stages[stage].fewest == 0 { return true }
    for run in stages[stage].runs {
      if is_seen[run.next] or (run.need > lines[run.line].tank and not endless.has(run.line)) {
        continue
      }

      is_seen[run.next] = true
      waiting.push(run.next)
    }
  }

  false
}
