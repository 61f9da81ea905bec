// Which periods each basket covers.
import ./input { Basket }
import ./period { Period }

// A basket's term runs from its `from` until the next basket takes over. The last one's has no end.
pub data Term { basket: read Basket, next_from: Period? }

// The baskets are in the order that they take over.
pub fn terms(baskets: [Basket]) -> List<Term> {
  List.filled_by(baskets.size, at => Term {
    basket: baskets[at],
    next_from: baskets.get(at + 1)?.from,
  })
}

pub fn Term.has_started_by(self, period: Period) -> Bool { @basket.from.ordinal <= period.ordinal }

pub fn Term.covers(self, period: Period) -> Bool {
  @has_started_by(period) and not (@next_from is some(next) and next.ordinal <= period.ordinal)
}

// The last period that it covers, up to and including `limit`.
pub fn Term.end(self, limit: Period) -> Period {
  require @has_started_by(limit)

  if @next_from is some(next) and not @covers(limit) { next.plus(-1) } else { limit }
}
