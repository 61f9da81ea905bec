// An economy's figures, worked out from the textbook one period at a time. It shares neither
// arithmetic nor a calendar with the program.
import ./economy { Economy }
import ./figure { Figure }
import ./fraction { Fraction }
import ./label { Label, figures }
import ./real { Real }
import ./release { Release, Settings }

// What a figure is printed under. A level or a headline has a blank category.
pub data Name { period: Text, measure: Text, category: Text = "" }

pub data Truth {
  value: Real,
  published: Real,
  decimals: Size,
  is_tied: Bool = false,  // Whether the least change in the true values could change its digits.
}

pub fn Truth.digits(self) -> Text { @published.digits(@decimals) }

// Every figure that a release should have.
pub fn truths(economy: Economy, settings: Settings) -> Map<Name, Truth> {
  index = Index.new(economy)
  var all = levels_and_rates(economy, index, settings)
  for to in economy.first..=economy.last {
    period = economy.period_name(to)
    for (measure, from) in spans(economy, to) {
      add_contributions(edit all, Name { period, measure }, economy, index.contributions(from, to))
    }
  }

  for (group, members) in economy.groups_and_aggregates() {
    for alone in economy.stretches(members) {
      for name, truth in levels_and_rates(alone, Index.new(alone), settings) {
        all[name.in_group(group)] = truth
      }
    }
  }

  all
}

// The periods that are printed from this one on. A year goes with its last period.
pub fn periods_from(economy: Economy, start: Int) -> Set<Text> {
  var printed = Set<Text>()
  for at in start..=economy.last {
    period = economy.period_name(at)
    printed.add(period)
    if (at + 1) % economy.per_year == 0 { printed.add(period[..4]) }
  }

  printed
}

// The first level that two editions share, for the headline and each group that has no base year's
// average in both. Nothing could show a correction to one of those for what it is.
pub fn blind_spots(was: Map<Name, Truth>, now: Map<Name, Truth>, base_years: [Int]) -> List<Name> {
  shared = was.keys().filter(name => name.measure.ends_with("index") and now.has(name))
  shared
    .group_by(name => copy name.category)
    .values()
    .filter(levels => not base_years.any(year => levels.any(name => name.period == "{year}")))
    .map(levels => copy levels[0])
}

// What a release should say of lost prices, in no order.
pub fn losses(economy: Economy) -> List<Text> {
  var lines = List<Text>()
  for category in economy.categories() {
    var lost = 0, kept = 0
    for item, prices in economy.prices {
      if item.category != category or not prices.has(economy.last - 1) { continue }
      if prices.has(economy.last) { kept += 1 } else { lost += 1 }
    }

    if economy.weight(category, economy.last) > 0 and lost >= kept {
      lines.push(
        "{economy.period_name(economy.last)}: {category} has no price for {lost} of the "
          + "{lost + kept} items priced in {economy.period_name(economy.last - 1)}"
      )
    }
  }

  lines
}

// The groups share out the headline, and each one's categories then share out what it got.
fn add_contributions(edit all: Map<Name, Truth>, rate: Name, economy: Economy, values: [Part]) {
  headline = copy all.get(rate) else panic("each span has a rate")
  contribution = rate.as_contribution()
  if economy.groups.is_empty() {
    return add_categories(edit all, contribution, headline, values)
  }

  groups = economy.groups
    .map((name, members) => (copy name, values.filter(part => members.has(part.category))))
    .filter(((_, parts)) => not parts.is_empty())
  sums = groups.map(((_, parts)) => real.sum(parts.map(part => part.value)))
  for at, total in share_out(headline, sums) {
    (group, parts) = groups[at]
    all[contribution.in_group(group)] = total
    add_categories(edit all, contribution, total, parts)
  }
}

fn add_categories(edit all: Map<Name, Truth>, name: Name, total: Truth, parts: [Part]) {
  for at, truth in share_out(total, parts.map(part => part.value)) {
    all[Name { ..name, category: parts[at].category }] = truth
  }
}

pub fn Name.as_contribution(self) -> Name {
  Name { ..self, measure: @measure.replace("rate", "contribution") }
}

pub fn Name.in_group(self, group: Str) -> Name {
  Name { period: @period, measure: "group {@measure}", category: group }
}

// There are no levels unless the economy holds the whole base year.
fn levels_and_rates(economy: Economy, index: Index, settings: Settings) -> Map<Name, Truth> {
  var all = Map<Name, Truth>(), levels = Map<Text, Real>()
  for to in economy.first..=economy.last {
    period = economy.period_name(to)
    levels[period] = index.level(to)
    for (measure, from) in spans(economy, to) {
      all[Name { period, measure }] =
        round(rate(index.level(from), index.level(to)), settings.rate_decimals)
    }
  }

  for year, average in index.averages {
    period = "{year}"
    levels[period] = average
    if index.averages.get(year - 1) is some(before) {
      all[Name { period, measure: "annual rate" }] =
        round(rate(before, average), settings.rate_decimals)
    }
  }

  base = index.averages.get(settings.base_year) else return all
  for period, level in levels {
    all[Name { period, measure: "index" }] = round(percent(level, base), settings.index_decimals)
  }

  all
}

// The rates that end in a period, and where each starts.
fn spans(economy: Economy, to: Int) -> List<(Text, Int)> {
  both: List<(Text, Int)> = [(short_rate(economy), to - 1), ("annual rate", to - economy.per_year)]
  both.filter(((_, from)) => from >= economy.first)
}

pub fn short_rate(economy: Economy) -> Str {
  if economy.per_year == 12 { "monthly rate" } else { "quarterly rate" }
}

fn percent(part: Real, whole: Real) -> Real { part.times(Real(100)).over(whole) }

pub fn rate(before: Real, after: Real) -> Real { percent(after.minus(before), before) }

fn round(value: Real, decimals: Size) -> Truth {
  published = value.rounded(decimals)
  is_tied = value.minus(published).abs().times(Real(2)).compare(real.unit(decimals)) == 0
  Truth { value, published, decimals, is_tied }
}

// Rounds each part down, and then gives a unit at a time to the first that's furthest short.
pub fn share_out(total: Truth, values: [Real]) -> List<Truth> {
  decimals = total.decimals
  var parts =
    values.map(value => Truth { value, published: value.rounded_down(decimals), decimals })
  while real.sum(parts.map(part => part.published)).compare(total.published) < 0 {
    var best = 0
    for at, part in parts {
      if part.shortfall().compare(parts[best].shortfall()) > 0 { best = at }
    }

    parts[best].published = parts[best].published.plus(real.unit(decimals))
  }

  // Two parts tie if they had the same remainder, and just one of them got a unit.
  parts.map(part => Truth {
    ..part,
    is_tied: total.is_tied
      or parts.any(
        other => part.shortfall().minus(other.shortfall()).abs().compare(real.unit(decimals)) == 0
      ),
  })
}

fn Truth.shortfall(self) -> Real { @value.minus(@published) }

// The unrounded index, which starts at 1.
type Index {
  categories: List<Text>,
  points: Map<Int, List<Real>>,  // By period, the index points that each category has added so far.
  averages: Map<Int, Real>,      // By complete year.
}

fn Index.new(economy: Economy) -> Index {
  var categories = List<Text>()
  for from, weights in economy.baskets {
    if from > economy.last { continue }
    for category, _ in weights { categories.push_unique(category) }
  }

  growth = categories.map(category => changes(economy, category))
  var index = Index { categories, points: Map(), averages: Map() }
  var level = Real(1), spending = List<Real>(), points = List.filled(categories.size, Real(0))
  var levels_by_year = Map<Int, List<Real>>()
  for period in economy.first..=economy.last {
    if economy.baskets.get(period) is some(weights) {
      per_weight = level.over(Real(weights.values().sum()))
      spending = categories.map(category => per_weight.times(Real(weights.get(category) else 0)))
    }

    for at, edit amount in spending {
      if period == economy.first or amount.sign() == 0 { continue }
      grown = amount.times(growth[at].get(period) else panic("what's spent on has a weight"))
      points[at] = points[at].plus(grown.minus(amount))
      amount = grown
    }

    index.points[period] = points
    level = index.level(period)
    levels_by_year.get_or_insert(2020 + period.floor_div(economy.per_year), []).push(level)
  }

  for year, levels in levels_by_year {
    if levels.size == economy.per_year { index.averages[year] = real.mean(levels) }
  }

  index
}

// A category's change into each period in which it has a weight. Every missing price is filled in.
fn changes(economy: Economy, category: Str) -> Map<Int, Real> {
  var by_period = Map<Int, Real>(), before = Map<Int, Real>()
  for period in economy.first..=economy.last {
    var now = Map<Int, Real>()
    for item, prices in economy.prices {
      if item.category == category and prices.get(period) is some(price) {
        now[item.number] = Real(price)
      }
    }

    if period > economy.first and economy.weight(category, period) > 0 {
      change =
        real.geometric_mean(now.filter_map((item, price) => price.over(try before.get(item))))
      by_period[period] = change
      for item, price in before {
        if not now.has(item) { now[item] = price.times(change) }
      }
    }

    before = now
  }

  by_period
}

fn Index.points_by(self, period: Int) -> [Real] {
  @points.get(period) else panic("the economy covers this period")
}

fn Index.level(self, period: Int) -> Real { Real(1).plus(real.sum(@points_by(period))) }

data Part { category: Text, value: Real }

fn Index.contributions(self, from: Int, to: Int) -> List<Part> {
  List.filled_by(@categories.size, at => Part {
    category: @categories[at],
    value: percent(@points_by(to)[at].minus(@points_by(from)[at]), @level(from)),
  })
}

// These put the program's answers in the model's terms.

pub fn name_of(label: Label) -> Name {
  Name { period: "{label.period}", measure: label.measure_name(), category: label.subject_name() }
}

// Readers and comparisons go by the digits that were printed, even those that are a flagged guess.
pub fn truths_as_printed(economy: Economy, release: Release) -> Map<Name, Truth> {
  var all = truths(economy, release.settings)
  for label, figure in figures(release) {
    edit truth = all.get(name_of(label)) else panic("the model has no {label}")
    if not figure.is_settled { truth.published = to_real(figure.published()) }
  }

  all
}

// With the default precision or more, only a true tie may leave a figure unsettled.
pub fn check_figure(found: Figure, truth: Truth, is_precise: Bool) {
  expect to_real(found.unrounded.low).compare(truth.value) <= 0
  expect to_real(found.unrounded.high).compare(truth.value) >= 0
  if found.is_settled {
    expect found.digits() == truth.digits()
  } else if is_precise {
    expect truth.is_tied
  }
}

pub fn to_real(value: Fraction) -> Real { Real.ratio(value.numerator, value.denominator) }
