// Why the first finish that the search finds is a shortest one. Each visit is either still waiting,
// with an estimate that's no lower, or has been dealt with. So any finish has to pass through a
// waiting visit, and can't beat its estimate.
part of turns

// This position has been reached in this many releases, or fewer.
spec fn is_reached(visits: [Visit], stage: Size, stocks: [Int], releases: Int) -> Bool {
  any visit in visits {
    visit.position.stage == stage and visit.position.stocks == stocks and visit.releases <= releases
  }
}

// A visit counts the turns that led to it.
spec fn is_counted(visits: [Visit], visit: Visit) -> Bool {
  (previous, _) = visit.came_by else return visit.releases == 0
  previous < visits.size and visit.releases == visits[previous].releases + 1 and visit.releases > 0
}

// If a run can take this much water, the position that it leads to has been reached.
spec fn is_sent(town: Town, visits: [Visit], from: Visit, run: Run, water: Int) -> Bool {
  stocks = from.position.stocks
  not can_send(town, stocks, run, water)
    or is_reached(visits, run.next, after_sending(town, stocks, run.line, water), from.releases + 1)
}

// A run has been tried with every amount of water, unless it's hopeless.
spec fn is_tried(town: Town, stages: [Stage], visits: [Visit], from: Visit, run: Run) -> Bool {
  stages.get(run.next)?.fewest is none
    or every water: Int { is_sent(town, visits, from, run, water) }
}

// There's a quicker way to the same position, or else it isn't a finish and all its runs are tried.
spec fn is_dealt_with(town: Town, stages: [Stage], visits: [Visit], visit: Visit) -> Bool {
  opaque

  is_reached(visits, visit.position.stage, visit.position.stocks, visit.releases - 1)
    or (stages.get(visit.position.stage) is some(stage)
      and stage.fewest != 0
      and every run in stage.runs { is_tried(town, stages, visits, visit, run) })
}

spec fn is_estimate(stages: [Stage], visit: Visit, estimate: Int) -> Bool {
  visit.position.stage < stages.size
    and stages[visit.position.stage].fewest == estimate - visit.releases
}

spec fn is_at_least(stages: [Stage], visit: Visit, bound: Int) -> Bool {
  visit.position.stage < stages.size
    and stages[visit.position.stage].fewest is some(rest)
    and visit.releases + rest >= bound
}

spec fn Frontier.holds(self, estimate: Int, visit: Size) -> Bool {
  0 <= estimate < @stacks.size and @stacks[estimate].has(visit)
}

spec fn Frontier.has(self, visit: Size) -> Bool {
  any estimate: Int { @holds(estimate, visit) }
}

// Each waiting visit is in the stack for its own estimate.
spec fn Search.is_in_order(self, stages: [Stage]) -> Bool {
  every estimate: Int {
    every at: Size {
      if @frontier.holds(estimate, at) {
        at < @visits.size and is_estimate(stages, @visits[at], estimate)
      }
    }
  }
}

// Nothing has changed since then, but for new visits, which are waiting.
spec fn Search.has_grown_from(self, earlier: Search) -> Bool {
  @visits.size >= earlier.visits.size
    and (every at, visit in earlier.visits { @visits[at] == visit })
    and every at in 0..@visits.size {
      if at >= earlier.visits.size or earlier.frontier.has(at) { @frontier.has(at) }
    }
}

spec fn can_finish_from(town: Town, stages: [Stage], visit: Visit, more: Int) -> Bool {
  can_finish(town, stages, visit.position.stage, visit.position.stocks, more)
}

// Every visit whose estimate is under the bound has been dealt with.
spec fn are_bounded(town: Town, stages: [Stage], visits: [Visit], bound: Int) -> Bool {
  every visit in visits {
    visit.releases >= 0
      and (is_at_least(stages, visit, bound) or is_dealt_with(town, stages, visits, visit))
  }
}

proof fn no_finish_is_under(town: Town, stages: [Stage], visits: [Visit], bound: Int) {
  require is_timetable(town.lines, stages) and visits.size > 0
  require are_bounded(town, stages, visits, bound)
  claim every more: Int {
    if can_finish_from(town, stages, visits[0], more) { visits[0].releases + more >= bound }
  } by {
    nothing_is_shorter(town, stages, visits, bound, 0, more)
  }
}

// With nothing left waiting, any bound holds, even one that's longer than a supposed finish.
proof fn there_is_no_finish(town: Town, stages: [Stage], visits: [Visit]) {
  require is_timetable(town.lines, stages) and visits.size > 0
  require every visit in visits {
    visit.releases >= 0 and is_dealt_with(town, stages, visits, visit)
  }

  claim every more: Int { not can_finish_from(town, stages, visits[0], more) } by {
    if can_finish_from(town, stages, visits[0], more) {
      nothing_is_shorter(town, stages, visits, visits[0].releases + more + 1, 0, more)
    }
  }
}

// Follows a finish from one visit to the next, until it comes to one that isn't dealt with.
proof fn nothing_is_shorter(
  town: Town,
  stages: [Stage],
  visits: [Visit],
  bound: Int,
  at: Int,
  more: Int,
) {
  require is_timetable(town.lines, stages) and 0 <= at < visits.size
  require are_bounded(town, stages, visits, bound)
  require can_finish_from(town, stages, visits[at], more)
  claim visits[at].releases + more >= bound
  decreases (more, visits[at].releases)

  (stage, stocks, releases) =
    (visits[at].position.stage, visits[at].position.stocks, visits[at].releases)
  fewest_is_never_beaten(town, stages, stage, stocks, more)
  if is_at_least(stages, visits[at], bound) { return }
  if is_reached(visits, stage, stocks, releases - 1) {
    quicker = where_reached(visits, stage, stocks, releases - 1)
    nothing_is_shorter(town, stages, visits, bound, quicker, more)
    return
  }

  prove every run in stages[stage].runs {
    every water: Int {
      if can_send(town, stocks, run, water) {
        left = after_sending(town, stocks, run.line, water)
        if can_finish(town, stages, run.next, left, more - 1) { releases + more >= bound }
      }
    }
  } by {
    sent = after_sending(town, stocks, run.line, water)
    if can_finish(town, stages, run.next, sent, more - 1) {
      next = where_reached(visits, run.next, sent, releases + 1)
      nothing_is_shorter(town, stages, visits, bound, next, more - 1)
    }
  }
}

spec fn where_reached(visits: [Visit], stage: Size, stocks: [Int], releases: Int) -> Int {
  require is_reached(visits, stage, stocks, releases)
  claim 0 <= result < visits.size
    and visits[result].position.stage == stage
    and visits[result].position.stocks == stocks
    and visits[result].releases <= releases

  visits.find_where(
    visit => visit.position.stage == stage
      and visit.position.stocks == stocks
      and visit.releases <= releases
  ) else 0
}
