// Refuses baskets that don't fit the prices.
import ./input { Basket, Invalid, Prices, Quotes }
import ./period { Period }
import ./terms { terms }

// Whether the basket at this position covers the period.
spec fn covers(baskets: [Basket], at: Int, period: Period) -> Bool {
  baskets[at].from.ordinal <= period.ordinal
    and (at == baskets.size - 1 or period.ordinal < baskets[at + 1].from.ordinal)
}

// Whether each category whose prices carry on into a period is in the basket that covers it.
pub spec fn keeps_priced_categories(prices: Prices, baskets: [Basket]) -> Bool {
  every category, priced in prices.by_category {
    every at in 0..baskets.size {
      every period, _ in priced {
        if covers(baskets, at, period) and priced.has(period.plus(-1)) {
          baskets[at].weights.has(category)
        }
      }
    }
  }
}

pub spec fn wait_at_most_a_year(prices: Prices, baskets: [Basket]) -> Bool {
  every basket in baskets {
    basket.from.frequency == prices.first.frequency
      and basket.from.ordinal - prices.last.ordinal <= basket.from.frequency.per_year
  }
}

// Of several mistakes, the one that's checked first here is the one that's reported.
pub fn check_baskets(prices: Prices, baskets: [Basket]) {
  require baskets.size > 0

  check_frequencies(prices, baskets)

  // A far-off basket may be the first one with its year mistyped, and then the start isn't at
  // fault.
  far_off = baskets.first_where(basket => is_far_off(basket, prices))
  if far_off is none { check_start(prices, baskets[0]) }

  check_categories_are_listed(prices, baskets)
  check_omissions(prices, baskets)
  if far_off is some(basket) {
    fail Invalid {
      message: "the weights from {basket.from} start more than a year after the prices end, in {prices.last}",
    }
  }
}

fn check_frequencies(prices: Prices, baskets: [Basket]) {
  if baskets.any(basket => basket.from.frequency != prices.first.frequency) {
    fail Invalid {
      message: "the prices are {prices.first.frequency.name}, but some weights aren't",
    }
  }
}

fn is_far_off(basket: Basket, prices: Prices) -> Bool {
  basket.from.ordinal > prices.last.ordinal + prices.first.frequency.per_year
}

fn check_start(prices: Prices, first_basket: Basket) {
  second = prices.first.plus(1)
  if first_basket.from != prices.first and first_basket.from != second {
    fail Invalid {
      message: "the first weights have to start with the prices, in {prices.first} or {second}",
    }
  }
}

fn check_categories_are_listed(prices: Prices, baskets: [Basket]) {
  for category, _ in prices.by_category {
    if not baskets.any(basket => basket.weights.has(category)) {
      fail Invalid { message: "{category} has prices, but never has a weight" }
    }
  }
}

fn check_omissions(prices: Prices, baskets: [Basket]) {
  claim if succeeds { keeps_priced_categories(prices, baskets) }

  all_terms = terms(baskets)
  for category, priced in prices.by_category {
    for term in all_terms {
      if term.basket.weights.has(category) { continue }
      for period, _ in priced {
        if term.covers(period) and not is_joining(category, priced, period, baskets) {
          fail Invalid {
            message: "the weights from {term.basket.from} leave out {category}, which has a price in {period}. "
              + "A weight of zero drops a category on purpose",
          }
        }
      }
    }
  }
}

// To join a basket, a category needs a price in its link period, which the basket before covers.
fn is_joining(
  category: Str,
  priced: Map<Period, Quotes>,
  period: Period,
  baskets: [Basket],
) -> Bool {
  not priced.has(period.plus(-1))
    and baskets.any(basket => basket.from == period.plus(1) and basket.weights.has(category))
}
