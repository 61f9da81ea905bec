// The unrounded chained index. Nothing here knows the base year.
import ./basket_checks { check_baskets, keeps_priced_categories, wait_at_most_a_year }
import ./bounds { Bounds, Precision }
import ./input { Basket, Prices }
import ./jevons { Series }
import ./period { Period }
import ./terms { terms }

// What a basket costs in one period, if each category cost its weight at the link period.
data Cost { by_category: List<Bounds>, total: Bounds }

// One basket's cost in each period from its link period, `start`, to the next basket's.
data Link { start: Period, costs: List<Cost> }

pub type Chain {
  pub readonly categories: List<Text>,
  pub readonly periods: List<Period>,
  // The first period's level is 1. Each complete year has one too, which is its average.
  pub readonly levels: Map<Period, Bounds>,
  pub readonly precision: Precision,
  links: List<Link>,
}

// A change in percent, and each category's part of it in percentage points.
pub data Movement { rate: Bounds, contributions: List<Bounds> }

// Each change is listed under the period that it ends in.
pub data Movements {
  short: Map<Period, Movement>,      // On the month or quarter before.
  annual: Map<Period, Movement>,     // On the same month or quarter of the year before.
  of_averages: Map<Period, Bounds>,  // A year's average on the year before's, in percent.
}

pub fn Chain.new(prices: Prices, baskets: [Basket], precision: Precision) -> Chain {
  require baskets.size > 0
  claim if succeeds { keeps_priced_categories(prices, baskets) }
  claim if succeeds { wait_at_most_a_year(prices, baskets) }

  check_baskets(prices, baskets)
  started = terms(baskets).filter(term => term.has_started_by(prices.last))
  categories = Set.of(started.flat_map(term => term.basket.weights.keys())).keys()

  var links = List<Link>(), start = prices.first, running = Map<Text, Series>()
  for term in started {
    end = term.end(prices.last)
    costs =
      basket_costs(prices, term.basket, categories, start.through(end), precision, edit running)
    links.push(Link { start, costs })
    start = end
  }

  levels = chained_levels(prices.first, links, precision)
  Chain { categories, periods: prices.first.through(prices.last), levels, links, precision }
}

fn basket_costs(
  prices: Prices,
  basket: Basket,
  categories: [Text],
  periods: [Period],
  precision: Precision,
  edit running: Map<Text, Series>,
) -> List<Cost> {
  series = categories.map(category => {
    if basket.weights.get(category) is some(weight) and weight.sign() > 0 {
      running
        .get_or_insert_by(category, () => Series.new(category, periods[0], precision))
        .extend(prices, periods)
        .map(index => index.times(Bounds.exactly(weight)))
    } else {
      _ = running.swap_remove(category)  // It starts afresh if it gets a weight again.
      List.filled(periods.size, Bounds.whole(0))
    }
  })

  List.filled_by(periods.size, at => {
    by_category = series.map(costs => costs[at])
    Cost { total: bounds.total(by_category, precision), by_category }
  })
}

fn chained_levels(first: Period, links: [Link], precision: Precision) -> Map<Period, Bounds> {
  var levels = Map.of_pairs([(first, Bounds.whole(1))])
  for link in links {
    at_link = levels.get(link.start) else panic("each link starts where the last one ended")
    for step in 1..link.costs.size {
      growth = link.costs[step].total.over(link.costs[0].total)
      levels[link.start.plus(step)] = at_link.times(growth).shortened(precision)
    }
  }

  for year in Set.of(levels.keys().map(period => period.year())) {
    known = year.split(first.frequency).filter_map(period => levels.get(period))
    if known.size == first.frequency.per_year {
      levels[year] = bounds.total(known, precision).over(Bounds.whole(known.size))
    }
  }

  levels
}

// The index of just the categories at these positions, with a chain for each run of baskets that
// give them some weight. Those chains aren't broken down, so they have no categories.
pub fn Chain.stretches(self, members: [Int]) -> List<Chain> {
  links = @links.map(link => link.restricted_to(members, @precision))
  var stretches = List<Chain>()
  for run in links.split_where(link => link.costs[0].total.high.sign() == 0) {
    last = run.last() else continue
    first = run[0].start
    stretches.push(Chain {
      categories: [],
      periods: first.through(last.start.plus(last.costs.size - 1)),
      levels: chained_levels(first, run, @precision),
      links: run,
      precision: @precision,
    })
  }

  stretches
}

fn Link.restricted_to(self, members: [Int], precision: Precision) -> Link {
  costs = @costs.map(cost => Cost {
    by_category: [],
    total: bounds.total(members.map(at => cost.by_category[at]), precision),
  })

  Link { start: @start, costs }
}

// A span that crosses a change of weights is split there, and each piece uses its own weights,
// scaled by the growth before it. That's Ribe's method, and the parts add up to the whole.
pub fn Chain.movement(self, from: Period, to: Period) -> Movement {
  var growth = Bounds.whole(1), parts = List.filled(@categories.size, Bounds.whole(0))
  for link in @links {
    first = max(from.ordinal - link.start.ordinal, 0)
    last = min(to.ordinal - link.start.ordinal, link.costs.size - 1)
    if first >= last { continue }

    before = link.costs[first]
    after = link.costs[last]
    scale = growth.over(before.total)
    for at, edit part in parts {
      part = part.plus(after.by_category[at].minus(before.by_category[at]).times(scale))
    }

    growth = after.total.times(scale)
  }

  Movement {
    rate: percent_change(Bounds.whole(1), growth),
    contributions: parts.map(part => part.times(Bounds.whole(100)).shortened(@precision)),
  }
}

pub fn Chain.movements(self) -> Movements {
  var of_averages = Map<Period, Bounds>()
  for period, level in @levels {
    if period.frequency is :annual and @levels.get(period.plus(-1)) is some(before) {
      of_averages[period] = percent_change(before, level)
    }
  }

  per_year = @periods[0].frequency.per_year
  Movements { short: @movements_over(1), annual: @movements_over(per_year), of_averages }
}

// Each movement over this many periods, under the period that it ends in.
fn Chain.movements_over(self, span: Int) -> Map<Period, Movement> {
  var by_period = Map<Period, Movement>()
  for at, period in @periods {
    if at >= span { by_period[period] = @movement(period.plus(-span), period) }
  }

  by_period
}

pub fn percent_change(before: Bounds, after: Bounds) -> Bounds {
  after.over(before).minus(Bounds.whole(1)).times(Bounds.whole(100))
}
