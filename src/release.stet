// The rounded figures of one edition of the index.
import json { Json }
import ./bounds { Bounds, Precision }
import ./chain { Chain, Movement, Movements }
import ./change { Change }
import ./figure { Figure, round }
import ./grouping { Group, GroupFiles, Grouping }
import ./input { Basket, Invalid, Prices }
import ./losses { Loss, losses }
import ./period { Frequency, Period, Year }

pub type Decimals = Int where 0 <= it <= 100

pub data Settings {
  base_year: Year,  // The year whose average level is 100.
  index_decimals: Decimals = 1,
  rate_decimals: Decimals = 1,  // Contributions have these too, or they couldn't add up to a rate.
  precision: Precision = 40,
}

pub Settings is Json

// The levels and rates of the headline, a group or an aggregate. The levels are each period's, and
// then each complete year's average. Only a stretch that holds the base year has any.
pub data Index { levels: Map<Period, Figure>, rates: Rates }

// Each rate is listed under the period that it ends in, and is only given within a stretch.
pub data Rates {
  short: Map<Period, Figure> = Map(),   // On the month or quarter before.
  annual: Map<Period, Figure> = Map(),  // On a year before, for a year's average too.
}

// The contributions to the headline's rates. A rate between two years' averages has none.
pub data Changes { short: Map<Period, Change>, annual: Map<Period, Change> }

// A group's or an aggregate's own figures.
pub data GroupIndex { name: Text, index: Index }

pub data Release {
  settings: Settings,
  frequency: Frequency,
  categories: List<Text>,
  grouping: Grouping,
  periods: List<Period>,
  headline: Index,
  changes: Changes,
  groups: List<GroupIndex>,  // In the same order as in `grouping`, and in each change.
  aggregates: List<GroupIndex>,
  losses: Map<Text, Loss>,  // By category.
}

pub fn Release.new(
  prices: Prices,
  baskets: [Basket],
  settings: Settings,
  files: GroupFiles = GroupFiles {},
) -> Release {
  chain = Chain.new(prices, baskets, settings.precision)
  grouping = Grouping.new(files, baskets, chain.categories)
  levels = rebased_levels(chain, settings) else fail Invalid {
    message: "the prices don't cover all of the base year, {settings.base_year}",
  }

  movements = chain.movements()
  var rates = Rates {}
  rates.add(movements, settings.rate_decimals)

  Release {
    settings,
    frequency: prices.first.frequency,
    categories: chain.categories,
    grouping,
    periods: chain.periods,
    headline: Index { levels, rates },
    changes: Changes {
      short: share_out(rates.short, movements.short, grouping, settings.precision),
      annual: share_out(rates.annual, movements.annual, grouping, settings.precision),
    },
    groups: grouping.groups.map(group => GroupIndex.new(chain, group, settings)),
    aggregates: grouping.aggregates.map(group => GroupIndex.new(chain, group, settings)),
    losses: losses(prices, baskets),
  }
}

pub fn Release.is_settled(self) -> Bool {
  @headline.is_settled()
    and @changes.short.all((_, change) => change.is_settled())
    and @changes.annual.all((_, change) => change.is_settled())
    and @groups.all(group => group.index.is_settled())
    and @aggregates.all(aggregate => aggregate.index.is_settled())
}

pub fn Index.is_settled(self) -> Bool {
  @levels.all((_, level) => level.is_settled)
    and @rates.short.all((_, rate) => rate.is_settled)
    and @rates.annual.all((_, rate) => rate.is_settled)
}

// Returns none unless the chain holds the whole base year.
fn rebased_levels(chain: Chain, settings: Settings) -> Map<Period, Figure>? {
  base = try chain.levels.get(Period.whole_year(settings.base_year))
  var levels = Map<Period, Figure>()
  for period, level in chain.levels {
    levels[period] = round(level.over(base).times(Bounds.whole(100)), settings.index_decimals)
  }

  levels
}

// Adds the rates of one stretch. The headline has just one.
fn Rates.add(edit self, movements: Movements, decimals: Decimals) {
  for year, rate in movements.of_averages { @annual[year] = round(rate, decimals) }
  add_rounded(edit @annual, movements.annual, decimals)
  add_rounded(edit @short, movements.short, decimals)
}

fn add_rounded(
  edit rates: Map<Period, Figure>,
  movements: Map<Period, Movement>,
  decimals: Decimals,
) {
  claim every period, movement in movements { rates.get(period) == round(movement.rate, decimals) }

  for period, movement in movements { rates[period] = round(movement.rate, decimals) }
}

// Rounds each movement's contributions so that they add up to its published rate.
fn share_out(
  rates: Map<Period, Figure>,
  movements: Map<Period, Movement>,
  grouping: Grouping,
  precision: Precision,
) -> Map<Period, Change> {
  claim every period, _ in movements { result.has(period) }
  claim every period, change in result {
    movements.has(period) and rates.get(period) == change.headline.total
  }

  var by_period = Map<Period, Change>()
  for period, movement in movements {
    rate = rates.get(period) else panic("each movement has a published rate")
    by_period[period] = Change.new(rate, movement.contributions, grouping, precision)
  }

  by_period
}

fn GroupIndex.new(chain: Chain, group: Group, settings: Settings) -> GroupIndex {
  stretches = chain.stretches(group.members)
  levels = stretches.filter_map(stretch => rebased_levels(stretch, settings)).first() else Map()
  rates = Rates.within(stretches, settings.rate_decimals)
  GroupIndex { name: group.name, index: Index { levels, rates } }
}

fn Rates.within(stretches: [Chain], decimals: Decimals) -> Rates {
  var rates = Rates {}
  for stretch in stretches { rates.add(stretch.movements(), decimals) }
  rates
}

spec fn have_same_rates(a: [GroupIndex], b: [GroupIndex]) -> Bool {
  a.size == b.size and every at, group in a {
    group.name == b[at].name and identical(group.index.rates, b[at].index.rates)
  }
}

pub proof fn base_year_changes_no_rate(
  prices: Prices,
  baskets: [Basket],
  files: GroupFiles,
  a: Settings,
  b: Settings,
) {
  require a.rate_decimals == b.rate_decimals, a.precision == b.precision
  claim if Release.new(prices, baskets, a, files) returns one {
    if Release.new(prices, baskets, b, files) returns other {
      identical(one.headline.rates, other.headline.rates)
        and identical(one.changes, other.changes)
        and have_same_rates(one.groups, other.groups)
        and have_same_rates(one.aggregates, other.aggregates)
    }
  }
}

pub proof fn grouping_changes_no_headline(
  prices: Prices,
  baskets: [Basket],
  settings: Settings,
  a: GroupFiles,
  b: GroupFiles,
) {
  claim if Release.new(prices, baskets, settings, a) returns one {
    if Release.new(prices, baskets, settings, b) returns other {
      identical(one.headline, other.headline)
    }
  }
}

// The total that a change's contributions add up to is the rate that the headline publishes.
pub proof fn changes_add_up_to_the_headline(
  prices: Prices,
  baskets: [Basket],
  settings: Settings,
  files: GroupFiles,
) {
  claim if Release.new(prices, baskets, settings, files) returns release {
    every period, change in release.changes.short {
      release.headline.rates.short.get(period) == change.headline.total
    }
  }

  claim if Release.new(prices, baskets, settings, files) returns release {
    every period, change in release.changes.annual {
      release.headline.rates.annual.get(period) == change.headline.total
    }
  }
}

pub proof fn release_has_every_loss(
  prices: Prices,
  baskets: [Basket],
  settings: Settings,
  files: GroupFiles,
) {
  claim if Release.new(prices, baskets, settings, files) returns release {
    losses(prices, baskets) returns found and release.losses == found
  }
}
