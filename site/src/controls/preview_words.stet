// The sentences of a preview.
import ../names { line_letter, terrace_name }
import ../rules/preview { Outcome, Preview, Spot }
import ../rules/riders { Rider }
import ../rules/town { Town }
import ./words { buckets, kind_of }

const places: List<Text> = [
  "first", "second", "third", "fourth", "fifth", "sixth", "seventh", "eighth", "ninth",
]

// Where the water would go, or why there can't be enough of it.
pub fn describe_water(town: Town, index: Size, preview: Preview) -> Text {
  (line, letter) = (town.lines[index], line_letter(index))
  match preview {
    :tank_too_small(need, tank) => "Line {letter} needs {buckets(need)}, and its tank holds {tank}."
    :cistern_short(missing, level) =>
      "Line {letter} needs {missing} more, and the {terrace_name(line.top)} cistern has {level}."
    :goes(outcome) => {
      adding = if outcome.added == 0 { "no buckets" } else { buckets(outcome.added) }
      kept = if town.cisterns[line.bottom].capacity == 0 {
        ""
      } else {
        "{amount(outcome.to_cistern)} to the {terrace_name(line.bottom)} cistern, and "
      }

      "Add {adding}. It sends {kept}{amount(outcome.to_sea)} to the sea."
    }
  }
}

fn amount(count: Int) -> Text {
  if count == 0 { "none" } else { "{count}" }
}

// Riders who are alike, and end up alike, share a sentence.
pub fn describe_journeys(outcome: Outcome) -> List<Text> {
  if outcome.journeys.is_empty() { return ["Nobody moves."] }
  var counts = Map<(Rider, Spot), Int>()
  for journey in outcome.journeys {
    counts.get_or_insert((outcome.after.riders[journey.rider], journey.end), 0) += 1
  }

  counts.map((group, count) => describe_group(group.0, group.1, count))
}

fn describe_group(rider: Rider, spot: Spot, count: Int) -> Text {
  (who, s) = if count == 1 {
    ("A {kind_of(rider)}", "s")
  } else {
    ("{count} {kind_of(rider)}s", "")
  }

  what = match spot {
    :home => "get{s} home"
    :aboard(line) => "board{s} line {line_letter(line)}"
    :queued(place) => "is {places[place - 1]} in the {terrace_name(rider.at)} queue"
  }

  "{who} for the {terrace_name(rider.home)} {what}."
}
