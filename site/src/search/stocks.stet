// How the searches follow the water.
//
// Pouring is free, so the water in a cistern and in the cars that stand beside it counts as one
// stock. That includes the trick of parking water in a car, so that a cistern won't overflow.
import ../rules/town { Town }
import ./proofs/pooled { after_sending, can_send, tanks_at }
import ./timetable { Run }

// One release, and the buckets that go down with it.
pub data Turn { line: Size, water: Int }

// What a terrace can hold.
internal data Store { cistern: Int, tanks: Int }

// Where the riders are, as a stage of the timetable, and where the water is.
internal data Position { stage: Size, stocks: List<Int> }

internal spec fn are_stores_of(town: Town, stores: [Store]) -> Bool {
  stores.size == town.cisterns.size and every terrace, store in stores {
    store.cistern == town.cisterns[terrace].capacity and store.tanks == tanks_at(town, terrace)
  }
}

internal fn stores_of(town: Town) -> List<Store> {
  claim are_stores_of(town, result)

  List.filled_by(town.cisterns.size, terrace => Store {
    cistern: town.cisterns[terrace].capacity,
    tanks: town.lines.filter(line => line.top == terrace).sum(line => line.tank),
  })
}

internal fn stocks_of(town: Town) -> List<Int> {
  claim result.size == town.cisterns.size
  claim every terrace, stock in result { stock == town.stock_at(terrace) }

  var stocks = town.cisterns.map(cistern => Int(cistern.water))
  for line in town.lines { stocks[line.top] += line.water }

  stocks
}

// The least and the most that a car can leave with. What stays behind has to fit somewhere else.
internal fn water_range(town: Town, stores: [Store], stocks: [Int], run: Run) -> (Int, Int) {
  proved require are_stores_of(town, stores)
  claim every water: Int {
    if can_send(town, stocks, run, water) { result.0 <= water <= result.1 }
  }

  line = town.lines[run.line]
  elsewhere = stores[line.top].cistern + stores[line.top].tanks - line.tank
  (max(run.need, stocks[line.top] - elsewhere), min(line.tank, stocks[line.top]))
}

// The stocks after a turn, if the cars at its landing are filled first to make room.
internal fn flow(town: Town, stores: [Store], before: [Int], turn: Turn) -> List<Int> {
  proved require are_stores_of(town, stores)
  claim if turn.line < town.lines.size and before.size == stores.size {
    result == after_sending(town, before, turn.line, turn.water)
  }

  line = town.lines[turn.line]
  landing = stores[line.bottom]
  room = landing.cistern - max(0, before[line.bottom] - landing.tanks)

  var stocks: List<Int> = before
  stocks[line.top] -= turn.water
  stocks[line.bottom] += min(turn.water, room)
  stocks
}
