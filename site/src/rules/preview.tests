import random
import ../coast/generator { generate }
import ./samples { hamlet, lower, upper }

fn outcome_of(town: Town, line: Size) -> Outcome {
  :goes(outcome) = preview_of(town, line) else panic("the line can't be moved")
  outcome
}

test "a preview adds only what's missing, and pours nothing back" {
  (poured, added, to_sea) = each((0, 2, 0), (1, 1, 0), (2, 0, 0), (3, 0, 1))
  town = hamlet([(1, 2)]).after(List.filled(poured, Move.fill(upper))) else panic("refused")
  outcome = outcome_of(town, upper)
  expect (outcome.added, outcome.to_cistern, outcome.to_sea) == (added, 2, to_sea)
  expect outcome.needs == [NeedChange { line: upper, was: 2, now: 1 }]
}

test "a preview follows those who travel or board, but not one who's only passed in a queue" {
  town = hamlet([(2, 1), (2, 1), (2, 0), (2, 1), (1, 0), (1, 0), (1, 0), (1, 0)])
  expect outcome_of(town, upper).journeys.map(journey => (journey.rider, journey.end))
    == [(0, :home), (1, :home), (2, :queued(1)), (3, :aboard(upper))]
}

test "a tank that's too small is blamed before a cistern that's short" {
  expect preview_of(hamlet([(0, 1), (0, 1), (0, 1)]), lower) == :tank_too_small(4, 3)
  expect preview_of(hamlet([(0, 1), (0, 1)]), lower) == :cistern_short(3, 0)
}

// The slow model adds a bucket at a time until the pair goes.
fn sent_by_trial(take start: Town, line: Size) -> Town? {
  var town = start
  while not town.make(:release(line)) {
    if not town.make(:fill(line)) { return none }
  }

  town
}

test "all through a game, a line has an outcome just when adding buckets moves it" {
  set_time_limit(120s)
  number = each(3, 10, 16)
  start = generate(number).start
  var rng = random.new(number)
  for _ in 0..10 {
    var town = copy start
    for _ in 0..60 {
      line = rng.below(town.lines.size)
      if preview_of(town, line) is :goes(outcome) {
        expect outcome.after == sent_by_trial(town, line)
        expect outcome.to_cistern + outcome.to_sea == town.lines[line].water + outcome.added
      } else {
        expect sent_by_trial(town, line) is none
      }

      _ = town.make(if rng.chance(0.6) { :fill(line) } else { :release(line) })
    }
  }
}
