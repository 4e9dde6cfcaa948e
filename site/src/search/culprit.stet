// What's to blame for a dead end.
import ../rules/line { Line }
import ../rules/town { Town }
import ./timetable { Stage, stages_of, stages_with_endless_tanks }
import ./turns { is_saved_by_water }

pub type Culprit = water(terrace: Size) | tanks(lines: List<Size>)

pub fn blames_line(culprit: Culprit?, line: Size) -> Bool {
  culprit is some(:tanks(lines)) and lines.has(line)
}

// The town has to be a dead end. It's none only if some rider has no line that goes their way.
pub fn culprit_of(town: Town) -> Culprit? {
  stages = stages_of(town)
  if stages[0].fewest is none { return :tanks(try overloaded_lines(town)) }
  for terrace in 0..town.cisterns.size {
    if is_saved_by_water(town, stages, terrace) { return :water(terrace) }
  }

  panic("the timetable and the search disagree about endless water")
}

// One timetable serves for every set of lines, since a tank only decides which runs can be made.
fn overloaded_lines(town: Town) -> List<Size>? {
  stages = stages_with_endless_tanks(town)
  sets_in_order(town.lines.size)
    .first_where(endless => is_saved_by_tanks(town.lines, stages, endless))
}

// Every set of the lines, the smallest first, and then alphabetically.
fn sets_in_order(lines: Size) -> List<List<Size>> {
  var sets: List<List<Size>> = [[]]
  for line in 0..lines { sets += sets.map(set => set + [line]) }
  sets.sorted_by(set => (set.size, set[..]))
}

// Whether everyone could get home, given endless water, and endless tanks on these lines.
fn is_saved_by_tanks(lines: [Line], stages: [Stage], endless: [Size]) -> Bool {
  var is_seen = List.filled(stages.size, false), waiting: List<Size> = [0]
  while waiting.pop() is some(stage) {
    if stages[stage].fewest == 0 { return true }
    for run in stages[stage].runs {
      if is_seen[run.next] or (run.need > lines[run.line].tank and not endless.has(run.line)) {
        continue
      }

      is_seen[run.next] = true
      waiting.push(run.next)
    }
  }

  false
}
