// One category's index. Each step is the geometric average of its items' price changes, and a
// missing price is imputed: it moves with the category until it returns.
import ./bounds { Bounds, Precision }
import ./fraction { Fraction }
import ./geometric
import ./input { Invalid, Prices, Quotes }
import ./period { Period }

// What's remembered of a category for as long as it has a weight, from one basket to the next.
pub type Series {
  category: Text,
  precision: Precision,
  levels: Map<Period, Level>,
  priced_in: Map<Text, List<Period>>,  // By item, earliest first, up to the latest step's start.
  sample: List<Text> = [],             // The items that count in the latest step.
  departures: List<Departure> = [],    // Earliest first. Any but the last may have returned.
  ruled_out: Set<Period> = Set(),      // The periods that `exact_ratios` couldn't start from.
}

// An item that left the sample, and the last period in which it counted.
data Departure { item: Text, period: Period }

data Growth { since: Period, factor: Bounds }

// A level is exactly `multiple` times the one in `origin`. So the change between two that have the
// same origin is a known fraction, even if neither of them is one.
data Level { value: Bounds, origin: Period, multiple: Fraction = Fraction.whole(1) }

fn Level.grown(self, growth: Bounds, period: Period, precision: Precision) -> Level {
  value = @value.times(growth).shortened(precision)
  if not growth.is_exact() { return Level { value, origin: period } }
  Level { value, origin: @origin, multiple: @multiple.times(growth.low).in_lowest_terms() }
}

pub fn Series.new(category: Str, start: Period, precision: Precision) -> Series {
  levels = Map.of_pairs([(start, Level { value: Bounds.whole(1), origin: start })])
  Series { category, precision, levels, priced_in: Map() }
}

// Carries the series through one basket's periods, from its link period on. Returns the index in
// each, which is 1 in the first.
pub fn Series.extend(edit self, prices: Prices, periods: [Period]) -> List<Bounds> {
  link = periods[0]
  var index: List<Bounds> = [Bounds.whole(1)]
  for period in periods[1..] {
    @update_sample(prices, period)
    growth = @add_level(prices, link, period)
    index.push(
      index[growth.since.ordinal - link.ordinal].times(growth.factor).shortened(@precision)
    )
  }

  index
}

// An item counts if it has a real price in this period, and a real or imputed one in the last.
fn Series.update_sample(edit self, prices: Prices, period: Period) {
  previous = period.plus(-1)
  before = quotes(prices, @category, previous)
  now = quotes(prices, @category, period)
  if not now.any((item, _) => before.has(item)) {
    fail Invalid { message: "no item of {@category} has a price in both {previous} and {period}" }
  }

  for item in @sample {
    if not now.has(item) { @departures.push(Departure { item, period: previous }) }
  }

  while @departures.last() is some(last) and now.has(last.item) { _ = @departures.pop() }

  for item, _ in before { @priced_in.get_or_insert(item, []).push(previous) }
  @sample = now.keys().filter(item => @priced_in.has(item))
}

// Works out the period's level, and returns its growth since `link` or a later period.
fn Series.add_level(edit self, prices: Prices, link: Period, period: Period) -> Growth {
  // If every item that has counted since some period counts now, the prices in between cancel, real
  // or imputed. Taking those steps as one gives the same value, and keeps it exact if prices come
  // back to where they were.
  earliest = max(link.ordinal, @departures.last()?.period.ordinal else link.ordinal)
  for ordinal in earliest..period.ordinal {
    since = Period { ..period, ordinal }
    if @ruled_out.has(since) { continue }
    if @exact_ratios(prices, since, period) is some(ratios) {
      factor = geometric.average(ratios, @precision)
      @levels[period] = @level(since).grown(factor, period, @precision)
      return Growth { since, factor }
    }

    @ruled_out.add(since)  // For good: the item at fault will either count or be a departure.
  }

  value = @caught_up(prices, period)
  @levels[period] = Level { value, origin: period }
  Growth { since: link, factor: value.over(@level(link).value) }
}

// Each item's price change, if they all had a price in `from` that's a known fraction.
fn Series.exact_ratios(self, prices: Prices, from: Period, to: Period) -> List<Fraction>? {
  then = quotes(prices, @category, from)
  now = quotes(prices, @category, to)
  var ratios = List<Fraction>()
  for item in @sample {
    earlier = then.get(item) else (try @exactly_imputed(prices, item, from))
    ratios.push(price(now, item).over(earlier))
  }

  ratios
}

fn Series.exactly_imputed(self, prices: Prices, item: Str, period: Period) -> Fraction? {
  last = try @last_priced(item, period)
  then = @level(last)
  now = @level(period)
  if then.origin != now.origin { return none }
  price(quotes(prices, @category, last), item).times(now.multiple).over(then.multiple)
}

// Each item carries on from the level at its last real price, and the new level is their average.
// Dividing by imputed prices comes to the same, but it uses the level before twice, and with many
// gaps the bounds would then widen exponentially.
fn Series.caught_up(self, prices: Prices, period: Period) -> Bounds {
  now = quotes(prices, @category, period)
  var ratios = List<Fraction>(), counts = Map<Period, Int>()
  for item in @sample {
    last = @last_priced(item, period.plus(-1)) else panic("a sample's items have had a price")
    ratios.push(price(now, item).over(price(quotes(prices, @category, last), item)))
    counts.increment(last)
  }

  // The order is fixed, so that the bounds don't depend on that of the file's rows.
  var product = Bounds.whole(1)
  for entry in counts.entry_list().sorted_by(entry => entry.key.ordinal) {
    power = geometric.raised(@level(entry.key).value, entry.value, @precision)
    product = product.times(power).shortened(@precision)
  }

  geometric.root_of(product, @sample.size, @precision)
    .times(geometric.average(ratios, @precision))
    .shortened(@precision)
}

// The last period, up to and including `limit`, in which the item had a real price.
fn Series.last_priced(self, item: Str, limit: Period) -> Period? {
  periods = try @priced_in.get(item)
  periods[..periods.partition_point(period => period.ordinal <= limit.ordinal)].last()
}

fn Series.level(self, period: Period) -> read Level {
  @levels.get(period) else panic("a series has a level for each period so far")
}

pub fn quotes(prices: Prices, category: Str, period: Period) -> read Quotes {
  prices.by_category.get(category)?.get(period)
    else fail Invalid { message: "{category} has no prices for {period}" }
}

fn price(quoted: Quotes, item: Str) -> read Fraction {
  quoted.get(item) else panic("the item is known to have a price in this period")
}
