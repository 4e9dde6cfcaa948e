// The sentences that tell the player what's going on.
import ../names { line_letter, terrace_name }
import ../rules/town { Move, Town }

pub fn buckets(count: Int) -> Text { count.with_noun("bucket", "buckets") }

pub fn explain_refusal(town: Town, move: Move) -> Text? {
  index = move.line()
  line = try town.lines.get(index)
  (letter, terrace) = (line_letter(index), terrace_name(line.top))
  match try town.refusal(move) {
    :no_such_line => none
    :tank_full => "Line {letter}'s tank holds only {buckets(line.tank)}."
    :tank_empty => "Line {letter}'s tank is empty."
    :cistern_dry => "The {terrace} cistern is dry."
    :cistern_full => "The {terrace} cistern has no room to take that water back."
    :too_light => "Line {letter} won't move. Its upper car weighs {town.upper_weight(index)}, "
      + "and has to weigh more than the lower car's {town.lower_weight(index)}."
  }
}

// What releasing a line would do now, in the few words that fit on its button.
pub fn forecast(town: Town, line: Size) -> Text {
  after = town.after([:release(line)])
    else return "needs {town.lower_weight(line) - town.upper_weight(line) + 1} more"

  if after.sea > town.sea { "{after.sea - town.sea} to the sea" } else { "ready" }
}
