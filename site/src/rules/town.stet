// A town in play. The brief's three rules are claims here, and no other file can change a Town.
import json { Json }
import ./line { Line }
import ./riders {
  Rider, are_well_seated, board, carry, have_boarded, is_nobody_left_out, load, need_of, set_down,
}

pub data Cistern { capacity: Size, water: Size = 0 } where water <= capacity

pub fn Cistern.room(self) -> Size { @capacity - @water }

// Each move names a line. Filling and draining move one bucket, between the upper car and the
// cistern beside it.
pub type Move = fill(Size) | drain(Size) | release(Size)
pub Move is Json

pub fn Move.line(self) -> Size {
  match self {
    :fill(line) | :drain(line) | :release(line) => line
  }
}

pub type Refusal = no_such_line | tank_full | cistern_dry | tank_empty | cistern_full | too_light

// There's a cistern for each terrace. `buckets` is all the water that the town began with.
pub type Town {
  pub readonly cisterns: List<Cistern>,
  pub readonly lines: List<Line>,
  pub readonly riders: List<Rider>,
  pub readonly sea: Int,
  pub readonly buckets: Int,
  pub readonly releases: Int,
}
  // Every bucket is in a car, a cistern or the sea.
  claim @buckets == @lines.sum(line => line.water) + @cisterns.sum(cistern => cistern.water) + @sea
  claim @sea >= 0
  // Nobody is in a car that goes away from their home.
  claim are_well_seated(@lines, @riders)
  claim is_nobody_left_out(@lines, @riders)
  claim every line in @lines { line.top < @cisterns.size }

pub fn in_cars(lines: [Line]) -> Int { lines.sum(line => line.water) }

pub fn in_cisterns(cisterns: [Cistern]) -> Int { cisterns.sum(cistern => cistern.water) }

pub fn Town.new(cisterns: [Cistern], lines: [Line], commuters: [Rider]) -> Town {
  require lines.all(line => line.top < cisterns.size and line.water == 0)
  claim result.cisterns == cisterns and result.lines == lines
  claim result.buckets == cisterns.sum(cistern => cistern.water)
  claim result.sea == 0 and result.releases == 0

  // Everyone starts where they were put, and then looks for a seat.
  claim result.riders.size == commuters.size
  claim every i, given in commuters {
    result.riders[i] == Rider { ..given, aboard: result.riders[i].aboard }
  }

  claim have_boarded(lines, commuters.map(rider => Rider { ..rider, aboard: none }), result.riders)

  var riders = commuters.map(rider => Rider { ..rider, aboard: none })
  board(lines, edit riders)
  buckets = in_cars(lines) + in_cisterns(cisterns)
  Town { cisterns, lines, riders, sea: 0, buckets, releases: 0 }
}

pub fn Town.is_everyone_home(self) -> Bool {
  claim result == every rider in @riders { rider.at == rider.home }

  @riders.all(rider => rider.is_home())
}

pub fn Town.upper_weight(self, line: Size) -> Int {
  load(@riders, line, @lines[line].top) + @lines[line].water
}

pub fn Town.lower_weight(self, line: Size) -> Int { load(@riders, line, @lines[line].bottom) }

pub fn Town.need(self, line: Size) -> Int {
  require line < @lines.size
  spec above = load(@riders, line, @lines[line].top)
  spec below = load(@riders, line, @lines[line].bottom)
  claim result >= 0 and above + result > below
  claim result == 0 or above + result - 1 <= below

  need_of(@lines, @riders, line)
}

// How many more buckets a line would have to be given, to move.
pub fn Town.shortfall(self, line: Size) -> Size {
  require line < @lines.size
  claim (result == 0) == @would_move(line)

  max(0, @need(line) - @lines[line].water)
}

// Whether a line would move, if it were released now.
pub fn Town.would_move(self, line: Size) -> Bool { @refusal(:release(line)) is none }

// The water in a terrace's cistern, and in the cars that stand beside it.
pub spec fn Town.stock_at(self, terrace: Size) -> Int {
  require terrace < @cisterns.size

  @cisterns[terrace].water + @lines.sum(line => if line.top == terrace { line.water } else { 0 })
}

// All the water from this terrace upward, in cisterns and in cars.
pub spec fn Town.water_from(self, terrace: Size) -> Int {
  @cisterns[terrace..].sum(cistern => cistern.water)
    + @lines.sum(line => if line.top >= terrace { line.water } else { 0 })
}

// The two have the same lines, cisterns and people, wherever the water and the riders have got to.
pub spec fn Town.is_same_place(self, other: Town) -> Bool {
  @lines.size == other.lines.size
    and @cisterns.size == other.cisterns.size
    and @riders.size == other.riders.size
    and (every i, line in other.lines {
      @lines[i].bottom == line.bottom
        and @lines[i].top == line.top
        and @lines[i].seats == line.seats
        and @lines[i].tank == line.tank
    })
    and (every i, cistern in other.cisterns { @cisterns[i].capacity == cistern.capacity })
    and every i, rider in other.riders {
      @riders[i].home == rider.home and @riders[i].weight == rider.weight
    }
}

// Why a move can't be made now, or none if it can.
pub fn Town.refusal(self, move: Move) -> Refusal? {
  line = @lines.get(move.line()) else return :no_such_line
  cistern = @cisterns[line.top]
  match move {
    :fill(_) if line.water == line.tank => :tank_full
    :fill(_) if cistern.water == 0 => :cistern_dry
    :drain(_) if line.water == 0 => :tank_empty
    :drain(_) if cistern.room() == 0 => :cistern_full
    :release(index) if @upper_weight(index) <= @lower_weight(index) => :too_light
    else => none
  }
}

// Returns false if the move is refused.
pub fn Town.make(edit self, move: Move) -> Bool {
  claim result == (old @refusal(move) is none)
  claim result or identical(self, old self)
  claim @buckets == old @buckets and @sea >= old @sea
  claim @is_same_place(old self)
  claim if result { move.line() < @lines.size }

  // A bucket is poured exactly when there's one to take, and room for it.
  claim every i, was in old @lines {
    beside = (old @cisterns)[was.top]
    (if move == :fill(i) { result == (beside.water > 0 and was.water < was.tank) })
      and if move == :drain(i) { result == (was.water > 0 and beside.water < beside.capacity) }
  }

  // It goes between the line's upper car and the cistern beside it.
  claim if result and move is :fill(line) | :drain(line) {
    was = (old @lines)[line]
    poured = if move is :fill(_) { 1 } else { -1 }
    @lines[line].water == was.water + poured
      and @cisterns[was.top].water == (old @cisterns)[was.top].water - poured
      and @riders == old @riders
  }

  // A move leaves every other line and cistern alone.
  claim every i, was in old @lines { i == move.line() or @lines[i] == was }
  claim if result {
    line = @lines[move.line()]
    used = if move is :release(_) { line.bottom } else { line.top }
    every terrace, was in old @cisterns { terrace == used or @cisterns[terrace] == was }
  }

  // Water never comes back up.
  claim every terrace in 0..@cisterns.size { @water_from(terrace) <= old @water_from(terrace) }

  // A pair moves exactly when it's released with its upper car the heavier.
  claim every i, was in old @lines {
    (@lines[i].is_left_car_up != was.is_left_car_up)
      == (move == :release(i)
        and load(old @riders, i, was.top) + was.water > load(old @riders, i, was.bottom))
  }

  // The car that comes down empties at its landing, and the sea gets only what doesn't fit.
  claim if result and move is :release(line) {
    was = (old @lines)[line]
    landing = (old @cisterns)[was.bottom]
    @lines[line].water == 0
      and @cisterns[was.bottom].water == min(landing.capacity, landing.water + was.water)
      and @sea - old @sea == max(0, landing.water + was.water - landing.capacity)
      and @releases == old @releases + 1
  } else {
    @sea == old @sea and @releases == old @releases
  }

  // A rider moves exactly when their car does, and never ends up further from home.
  claim every i, was in old @riders {
    (@riders[i].at != was.at) == (result and move is :release(line) and was.aboard == line)
  }

  claim every i, was in old @riders {
    @riders[i].home == was.home
      and (was.at <= @riders[i].at <= was.home or was.home <= @riders[i].at <= was.at)
  }

  // A rider keeps their seat until their car has arrived.
  claim every i, was in old @riders {
    if was.aboard is some(line) and move != :release(line) { @riders[i] == was }
  }

  // Those who arrive get out, and then take their turn with those who were waiting.
  claim if result and move is :release(line) {
    have_boarded(old @lines, set_down(old @lines, old @riders, line), @riders)
  }

  if @refusal(move) is not none { return false }
  match move {
    :fill(line) => @pour(line, 1)
    :drain(line) => @pour(line, -1)
    :release(line) => @release(line)
  }

  true
}

// A claim can't call `make`, which edits the town, so it calls this.
pub fn Town.after_one(self, move: Move) -> Town? {
  var town = self
  if town.make(move) { town } else { none }
}

// So pouring never leads into a dead end, or out of one.
pub proof fn pouring_can_be_reversed(before: Town, line: Size, after: Town) {
  claim (before.after_one(:fill(line)) == after) == (after.after_one(:drain(line)) == before)
}

// Each move is made once, on the town that those before it have left.
pub spec fn Town.played(self, moves: [Move]) -> Town? {
  last = moves.last() else return self
  (try @played(moves[..moves.size - 1])).after_one(last)
}

// The rules allow all of these moves, and they get everyone home.
pub spec fn Town.is_finished_by(self, moves: [Move]) -> Bool {
  @played(moves) is some(end) and every rider in end.riders { rider.at == rider.home }
}

// The town after these moves, or none if one of them is refused.
pub fn Town.after(self, moves: [Move]) -> Town? {
  claim result == @played(moves)

  // What holds for one move holds for a whole game.
  claim if result is some(end) {
    end.is_same_place(self)
      and end.buckets == @buckets
      and end.sea >= @sea
      and end.releases == @releases + moves.count(move => move is :release(_))
  }

  claim if result is some(end) {
    every terrace in 0..@cisterns.size { end.water_from(terrace) <= @water_from(terrace) }
  }

  var town = self
  for done, move in moves {
    invariant @played(moves[..done]) == town

    if not town.make(move) { return none }
  }

  town
}

fn Town.pour(edit self, line: Size, buckets: Int) {
  @cisterns[@lines[line].top].water -= buckets
  @lines[line].water += buckets
}

// The car that arrives empties into the cistern at its landing, and what doesn't fit runs to the
// sea.
fn Town.release(edit self, index: Size) {
  carry(@lines, edit @riders, index)

  edit line = @lines[index]
  kept = min(line.water, @cisterns[line.bottom].room())
  @cisterns[line.bottom].water += kept
  @sea += line.water - kept
  line.water = 0
  line.is_left_car_up = not line.is_left_car_up
  @releases += 1
}
