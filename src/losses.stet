// Finds the categories that have just lost half of their prices or more. Imputing would hide that.
import ./input { Basket, Prices }
import ./jevons { quotes }
import ./period { Period }
import ./terms { terms }

// Of the items that had a real price in the period before, how many have none in this one.
pub data Loss { period: Period, missing: Int, priced_before: Int }

pub fn Loss.warning(self, category: Str) -> Text {
  "{@period}: {category} has no price for {@missing} of the {@priced_before} items priced in {@period.plus(-1)}"
}

// Whether this is the latest basket to have taken over by the period.
spec fn is_in_force(baskets: [Basket], at: Int, period: Period) -> Bool {
  baskets[at].from.ordinal <= period.ordinal
    and every later in at + 1..baskets.size { baskets[later].from.ordinal > period.ordinal }
}

spec fn has_lost_half(prices: Prices, category: Text) -> Bool {
  prices.by_category.get(category) is some(priced)
    and priced.get(Period { ..prices.last, ordinal: prices.last.ordinal - 1 }) is some(before)
    and priced.get(prices.last) is some(now)
    and 2 * before.count((item, _) => not now.has(item)) >= before.size
}

// By category, for the last period.
pub fn losses(prices: Prices, baskets: [Basket]) -> Map<Text, Loss> {
  claim if succeeds {
    every at in 0..baskets.size {
      if is_in_force(baskets, at, prices.last) {
        every category, weight in baskets[at].weights {
          result.has(category) == (weight.sign() > 0 and has_lost_half(prices, category))
        }
      }
    }
  }

  var found = Map<Text, Loss>()
  current = terms(baskets).last_where(term => term.covers(prices.last)) else return found
  weights = current.basket.weights

  // The term that was found is that of the basket in the claim.
  prove every at in 0..baskets.size {
    if is_in_force(baskets, at, prices.last) { identical(baskets[at].weights, weights) }
  }

  for category, weight in weights {
    invariant every named, _ in found {
      has_lost_half(prices, named) and weights.get(named) is some(its) and its.sign() > 0
    }

    if weight.sign() > 0 and loss_of(prices, category) is some(loss) { found[category] = loss }
  }

  found
}

fn loss_of(prices: Prices, category: Str) -> Loss? {
  claim if succeeds { (result is not none) == has_lost_half(prices, category) }

  before = quotes(prices, category, prices.last.plus(-1))
  now = quotes(prices, category, prices.last)
  missing = before.count((item, _) => not now.has(item))
  if 2 * missing < before.size { return none }
  Loss { period: prices.last, missing, priced_before: before.size }
}
