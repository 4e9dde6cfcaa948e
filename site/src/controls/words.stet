// The sentences that tell the player what's going on.
import ../names { line_letter, terrace_name }
import ../rules/riders { Rider, queue_at }
import ../rules/town { Move, Town }
import ../search/culprit { Culprit }
import ../search/plan { Plan }

pub fn buckets(count: Int) -> Text { count.with_noun("bucket", "buckets") }

pub fn explain_refusal(town: Town, move: Move) -> Text? {
  index = move.line()
  line = try town.lines.get(index)
  (letter, terrace) = (line_letter(index), terrace_name(line.top))
  match try town.refusal(move) {
    :no_such_line => none
    :tank_full => "Line {letter}'s tank holds only {buckets(line.tank)}."
    :tank_empty => "Line {letter}'s tank is empty."
    :cistern_dry => "The {terrace} cistern is dry."
    :cistern_full => "The {terrace} cistern has no room to take that water back."
    :too_light => "Line {letter} won't move. Its upper car weighs {town.upper_weight(index)}, "
      + "and has to weigh more than the lower car's {town.lower_weight(index)}."
  }
}

// What releasing a line would do now, in the few words that fit on its button.
pub fn forecast(town: Town, line: Size) -> Text {
  after = town.after([:release(line)]) else return "needs {town.shortfall(line)} more"
  if after.sea > town.sea { "{after.sea - town.sea} to the sea" } else { "ready" }
}

// Says what to do first, to follow a plan.
pub fn advise(town: Town, plan: Plan) -> Text? {
  (move, turn) = (try plan.moves.first(), try plan.turns.first())
  line = town.lines[move.line()]
  (letter, terrace) = (line_letter(move.line()), terrace_name(line.top))
  amount = buckets(plan.moves.find_where(next => next != move) else plan.moves.size)
  match move {
    :release(_) => "Release line {letter}."
    :fill(filled) if filled == turn.line => "Add {amount} to line {letter}."
    :fill(_) => "Park {amount} in line {letter}, to make room in the {terrace} cistern."
    :drain(_) => "Pour {amount} from line {letter} back into the {terrace} cistern."
  }
}

pub fn count_to_finish(made: Int, left: Int) -> Text {
  if made == 0 {
    return "You can finish in {left.with_noun("release", "releases")}."
  }

  "You can finish in {left.with_noun("more release", "more releases")}, for {made + left} in all."
}

pub fn name_culprit(culprit: Culprit) -> Text {
  match culprit {
    :water(terrace) => "The {terrace_name(terrace)} will run short of water."
    :tanks([line]) => "Line {line_letter(line)} will get a load that its tank can't lift."
    :tanks(lines) => {
      letters = lines.map(line_letter)
      last = letters.size - 1
      "Lines {letters[..last].join(", ")} and {letters[last]} will get loads that their tanks can't lift."
    }
  }
}

const goal = "Get each rider to the terrace whose number they wear."

// The first towns each teach one thing.
pub fn lesson(number: Int, town: Town) -> Text {
  match number {
    1 => first_lesson(town)
    2 => "Riders going down are free ballast. Each one in the upper car saves you a bucket."
    3 => "A small cistern overflows. Park water in the car beside it, and there's room for more."
    4 => "Order matters. Let riders gather at a landing, and one release lifts a whole carful."
    7 => "A porter with a barrel takes one seat, but weighs two buckets."
    10 =>
      "The red express skips a terrace. Riders take it first, unless it would run past their home."
    else => goal
  }
}

// Town 1 leads the player through its first two releases.
fn first_lesson(town: Town) -> Text {
  match town.releases {
    0 if town.would_move(0) => "{goal} Line A is heavy enough now, so release it."
    0 => "{goal} Press line A's third bucket, then release it."
    1 => "The water that you spent is now in the Market cistern. Use it again, to drive line B."
    else => goal
  }
}

// What the picture shows of a terrace and the cards don't, for someone who can't see it.
pub fn describe_terrace(town: Town, terrace: Size) -> Text {
  cistern = town.cisterns[terrace]
  water = if cistern.capacity == 0 {
    "no cistern"
  } else {
    "{cistern.water} of {buckets(cistern.capacity)}"
  }

  queue = queue_at(town.riders, terrace).map(index => describe_rider(town.riders[index]))
  waiting = if queue.is_empty() { "" } else { " Waiting: {queue.join(", ")}." }
  "The {terrace_name(terrace)} has {water}.{waiting}"
}

pub fn kind_of(rider: Rider) -> Text {
  if rider.is_porter() { "porter" } else { "rider" }
}

pub fn describe_rider(rider: Rider) -> Text {
  "a {kind_of(rider)} for the {terrace_name(rider.home)}"
}
