// Makes a town from its number. It drafts several, takes away the water that each can do without,
// and ranks them by how badly it goes to play them without a plan.
import random { Rng }
import ../rules/line { Line }
import ../rules/riders { Rider }
import ../rules/town { Cistern, Move, Town }
import ../search/plan { solve }
import ./coast { Stretch, TownNumber, stretch_of }

const drafts_compared = 5
const careless_games = 20

pub data Puzzle { number: TownNumber, start: Town, par: Int }

// Some moves finish the town in this many releases, and none do it in fewer.
spec fn is_par(town: Town, par: Int) -> Bool {
  opaque

  (any moves: List<Move> {
    town.is_finished_by(moves) and moves.count(move => move is :release(_)) == par
  })
    and every moves: List<Move> {
      if town.is_finished_by(moves) { moves.count(move => move is :release(_)) >= par }
    }
}

pub fn generate(number: TownNumber) -> Puzzle {
  claim result.number == number and result.start.releases == 0
  claim is_par(result.start, result.par)

  var rng = random.new(number), puzzles = List<Puzzle>()
  while puzzles.size < drafts_compared {
    invariant every puzzle in puzzles {
      puzzle.number == number and puzzle.start.releases == 0 and is_par(puzzle.start, puzzle.par)
    }

    wet = draft(edit rng, stretch_of(number))
    start = dried_out(wet) else continue
    puzzles.push(Puzzle { number, start, par: par_of(start) else continue })
  }

  // A stretch opens with the gentlest draft, and from its third town on it takes the hardest.
  puzzles.sort_by(puzzle => (-careless_score(puzzle), puzzle.par))
  puzzles[min((number - stretch_of(number).first) * 2, drafts_compared - 1)]
}

fn par_of(town: Town) -> Int? {
  claim if result is some(par) { is_par(town, par) }

  solve(town).map(plan => Int(plan.turns.size))
}

// Every cistern starts full. The quay has none, so water that gets there is gone.
fn draft(edit rng: Rng, stretch: Stretch) -> Town {
  var cisterns: List<Cistern> = [Cistern { capacity: 0 }]
  for terrace in 1..stretch.terraces {
    capacity = if terrace == stretch.terraces - 1 { 8 } else { rng.between(2, 5) }
    cisterns.push(Cistern { capacity, water: capacity })
  }

  lines = draft_lines(edit rng, stretch)
  Town(cisterns, lines, draft_riders(edit rng, stretch))
}

// A stopping line joins each terrace to the next, so every rider has a way home. The lines are
// listed from the top of the cliff down.
fn draft_lines(edit rng: Rng, stretch: Stretch) -> List<Line> {
  var lines = List<Line>()
  for top in 1..stretch.terraces {
    seats = rng.between(2, 3)
    lines.push(Line { bottom: top - 1, top, seats, tank: rng.between(3, 4) })
  }

  for bottom in rng.sample(List.filled_by(stretch.terraces - 2, i => i), stretch.expresses) {
    lines.push(Line { bottom, top: bottom + 2, seats: 2, tank: rng.between(2, 3) })
  }

  lines.sorted_by(line => (-line.top, -line.bottom))
}

// It's evening, so two riders in three are going up, which is what costs water. The first goes the
// whole way, so that every level of the town matters.
fn draft_riders(edit rng: Rng, stretch: Stretch) -> List<Rider> {
  var riders: List<Rider> = [Rider { at: 0, home: stretch.terraces - 1 }]
  for i in 1..stretch.riders {
    ends = rng.sample(List.filled_by(stretch.terraces, terrace => terrace), 2).sorted()
    (at, home) = if i % 3 == 1 { (ends[1], ends[0]) } else { (ends[0], ends[1]) }
    riders.push(Rider { at, home, weight: if i <= stretch.porters { 2 } else { 1 } })
  }

  rng.shuffle(edit riders)
  riders
}

// Takes water out from the bottom up, so that the low lines come to depend on the high ones. That
// may add one release to the par. One bucket then goes back, to leave room for a slip. It's none if
// the town can't be finished even with all of its water.
fn dried_out(wet: Town) -> Town? {
  claim if result is some(town) { town.releases == 0 }

  longest = (try par_of(wet)) + 1
  var cisterns = copy wet.cisterns
  for terrace in 0..cisterns.size {
    while cisterns[terrace].water > 0 {
      cisterns[terrace].water -= 1
      if par_of(Town(cisterns, wet.lines, wet.riders)) is some(par) and par <= longest { continue }
      cisterns[terrace].water += 1
      break
    }
  }

  if cisterns.find_last_where(cistern => cistern.room() > 0) is some(highest) {
    cisterns[highest].water += 1
  }

  Town(cisterns, wet.lines, wet.riders)
}

// Games without a plan get a point for finishing, and two more for making par.
fn careless_score(puzzle: Puzzle) -> Int {
  var rng = random.new(puzzle.number), score = 0
  for _ in 0..careless_games {
    end = play_carelessly(edit rng, puzzle.start)
    if end.is_everyone_home() {
      score += if end.releases == puzzle.par { 3 } else { 1 }
    }
  }

  score
}

// Keeps sending any pair that has riders, until none can go.
fn play_carelessly(edit rng: Rng, take start: Town) -> Town {
  var town = start
  loop {
    busy_lines = town.riders.filter_map(rider => rider.aboard)
    extra = rng.below(2)
    town = rng.choice(busy_lines.filter_map(line => sent(town, line, extra))) else return town
  }
}

// Releases a pair with just enough water, and up to `extra` buckets more.
fn sent(before: Town, line: Size, extra: Int) -> Town? {
  var town = before
  while not town.would_move(line) {
    if not town.make(:fill(line)) { return none }
  }

  for _ in 0..extra { _ = town.make(:fill(line)) }
  town.after([:release(line)])
}
