import ../rules/riders { Rider, carry, load }
import ../rules/samples { hamlet, lower, upper }
import ../rules/town { Cistern }
import ./plan { solve }
import ./random_towns { poor, random_town }

test "a dead end is blamed on the water only if more of it would help" {
  expect culprit_of(hamlet([(0, 1)], water: 1)) == :water(1)
  expect culprit_of(hamlet([(1, 2)], water: 1)) == :water(2)
  expect culprit_of(hamlet([(1, 2), (1, 2), (1, 2)], water: each(0, 9))) == :tanks([upper])
  expect culprit_of(hamlet([(0, 2), (0, 2), (0, 2)])) == :tanks([lower, upper])
}

test "sets of lines are tried by size, and then alphabetically" {
  names = sets_in_order(4).map(set => set.map(line => ["A", "B", "C", "D"][line]).join(""))
  expect names.join(" ") == " A B C D AB AC AD BC BD CD ABC ABD ACD BCD ABCD"
}

// The slow model has no timetable and no pooled stocks. It tries every move, a bucket at a time.
data Model { riders: List<Rider>, cisterns: List<Int>, cars: List<Int> }

// The cisterns up to `highest` never run dry, and the `endless` tanks hold more than all the riders
// weigh.
fn can_be_finished(town: Town, highest: Int, endless: [Size]) -> Bool {
  var seen = Set<Model>()
  var waiting: List<Model> = [
    Model {
      riders: town.riders,
      cisterns: town.cisterns.map(cistern => Int(cistern.water)),
      cars: town.lines.map(line => Int(line.water)),
    },
  ]

  while waiting.pop() is some(now) {
    if now.riders.all(rider => rider.is_home()) { return true }
    if seen.has(now) { continue }
    seen.add(now)
    for index, line in town.lines {
      var sent = copy now
      if line.top <= highest {
        sent.cars[index] = if endless.has(index) { 99 } else { line.tank }
      } else {
        for bucket in [1, -1] {
          var poured = copy now
          poured.cars[index] += bucket
          poured.cisterns[line.top] -= bucket
          if 0 <= poured.cars[index] <= line.tank
              and 0 <= poured.cisterns[line.top] <= town.cisterns[line.top].capacity {
            waiting.push(poured)
          }
        }
      }

      water = sent.cars[index]
      if load(now.riders, index, line.top) + water <= load(now.riders, index, line.bottom) {
        continue
      }

      carry(town.lines, edit sent.riders, index)
      sent.cars[index] = 0
      if line.bottom > highest {
        sent.cisterns[line.bottom] =
          min(town.cisterns[line.bottom].capacity, now.cisterns[line.bottom] + water)
      }

      waiting.push(sent)
    }
  }

  false
}

fn culprit_by_trying_everything(town: Town) -> Culprit? {
  for terrace in 0..town.cisterns.size {
    if can_be_finished(town, terrace, []) { return :water(terrace) }
  }

  var best: List<Size>? = none
  for bits in 0..2.pow(town.lines.size) {
    set = List
      .filled_by(town.lines.size, line => Size(line))
      .filter(line => bits / 2.pow(line) % 2 == 1)
    if best is some(known) and (known.size < set.size or (known.size == set.size and known < set)) {
      continue
    }

    if can_be_finished(town, town.cisterns.size, set) { best = set }
  }

  :tanks(try best)
}

test "the culprit is the one that trying every move finds" {
  set_time_limit(120s)
  var found = List<Culprit>()
  for seed in 0..400 {
    town = random_town(poor, seed)
    if solve(town) is not none { continue }
    culprit = culprit_of(town) else panic("there's no culprit")
    expect (seed, some(culprit)) == (seed, culprit_by_trying_everything(town))
    found.push(culprit)
  }

  // Every kind of answer has to be common, or the comparison says little.
  for terrace in 1..=4 {
    expect found.count(culprit => culprit == :water(terrace)) >= 5
  }

  for size in 1..=2 {
    expect found.count(culprit => culprit is :tanks(set) and set.size == size) >= 5
  }
}
