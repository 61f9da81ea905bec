// The rounded figures of one edition of the index.
import json { Json }
import ./bounds { Bounds, Precision }
import ./chain { Chain, Movement, percent_change }
import ./change { Change }
import ./figure { Figure, round }
import ./grouping { Group, GroupFiles, Grouping }
import ./input { Basket, Invalid, Prices }
import ./losses { Loss, losses }
import ./period { Frequency, Period, Year }

pub type Decimals = Int where 0 <= it <= 100

pub data Settings {
  base_year: Year,  // The year whose average level is 100.
  index_decimals: Decimals = 1,
  rate_decimals: Decimals = 1,  // Contributions have these too, or they couldn't add up to a rate.
  precision: Precision = 40,
}

pub Settings is Json

// Each change is listed under the period that it ends in.
pub data Rates {
  short: Map<Period, Change>,        // On the month or quarter before.
  annual: Map<Period, Change>,       // On the same month or quarter of the year before.
  of_averages: Map<Period, Figure>,  // A year's average on the year before's.
}

// A rate is only given within a stretch.
pub data GroupRates {
  short: Map<Period, Figure>,
  annual: Map<Period, Figure>,  // Those between two years' averages too.
}

// A group's or an aggregate's own figures. Only a stretch that holds the base year has levels.
pub data GroupIndex { name: Text, levels: Map<Period, Figure>, rates: GroupRates }

pub data Release {
  settings: Settings,
  frequency: Frequency,
  categories: List<Text>,
  grouping: Grouping,
  periods: List<Period>,
  levels: Map<Period, Figure>,  // Each period's, and then each complete year's average.
  rates: Rates,
  group_indexes: List<GroupIndex>,  // The aggregates come last.
  losses: Map<Text, Loss>,          // By category.
}

pub fn Release.new(
  prices: Prices,
  baskets: [Basket],
  settings: Settings,
  files: GroupFiles = GroupFiles {},
) -> Release {
  chain = Chain.new(prices, baskets, settings.precision)
  grouping = Grouping.new(files, baskets, chain.categories)
  levels = rebased_levels(chain, settings) else fail Invalid {
    message: "the prices don't cover all of the base year, {settings.base_year}",
  }

  Release {
    settings,
    frequency: prices.first.frequency,
    categories: chain.categories,
    grouping,
    periods: chain.periods,
    levels,
    rates: Rates.new(chain, grouping, prices.first.frequency, settings.rate_decimals),
    group_indexes: (grouping.groups + grouping.aggregates).map(
      group => GroupIndex.new(chain, group, settings)
    ),
    losses: losses(prices, baskets),
  }
}

pub fn Release.is_settled(self) -> Bool {
  @levels.all((_, level) => level.is_settled)
    and @rates.of_averages.all((_, rate) => rate.is_settled)
    and @rates.short.all((_, change) => change.is_settled())
    and @rates.annual.all((_, change) => change.is_settled())
    and @group_indexes.all(group => group.is_settled())
}

// Returns none unless the chain holds the whole base year.
fn rebased_levels(chain: Chain, settings: Settings) -> Map<Period, Figure>? {
  base = try chain.levels.get(Period.whole_year(settings.base_year))
  var levels = Map<Period, Figure>()
  for period, level in chain.levels {
    levels[period] = round(level.over(base).times(Bounds.whole(100)), settings.index_decimals)
  }

  levels
}

fn Rates.new(chain: Chain, grouping: Grouping, frequency: Frequency, decimals: Decimals) -> Rates {
  Rates {
    short: changes(chain.movements(1), grouping, decimals, chain.precision),
    annual: changes(chain.movements(frequency.per_year), grouping, decimals, chain.precision),
    of_averages: rates_of_averages(chain, decimals),
  }
}

fn rates_of_averages(chain: Chain, decimals: Decimals) -> Map<Period, Figure> {
  var by_year = Map<Period, Figure>()
  for period, level in chain.levels {
    if period.frequency is :annual and chain.levels.get(period.plus(-1)) is some(before) {
      by_year[period] = round(percent_change(before, level), decimals)
    }
  }

  by_year
}

fn changes(
  movements: Map<Period, Movement>,
  grouping: Grouping,
  decimals: Decimals,
  precision: Precision,
) -> Map<Period, Change> {
  // Neither which periods have a rate, nor what it is, depends on the grouping.
  claim every period, _ in movements { result.has(period) }
  claim every period, change in result {
    movements.get(period) is some(movement)
      and change.headline.total == round(movement.rate, decimals)
  }

  var by_period = Map<Period, Change>()
  for period, movement in movements {
    rate = round(movement.rate, decimals)
    by_period[period] = Change.new(rate, movement.contributions, grouping, precision)
  }

  by_period
}

fn GroupIndex.new(chain: Chain, group: Group, settings: Settings) -> GroupIndex {
  stretches = chain.stretches(group.members)
  GroupIndex {
    name: group.name,
    levels: stretches.filter_map(stretch => rebased_levels(stretch, settings)).first() else Map(),
    rates: GroupRates.new(stretches, settings.rate_decimals),
  }
}

pub fn GroupIndex.is_settled(self) -> Bool {
  @levels.all((_, level) => level.is_settled)
    and @rates.short.all((_, rate) => rate.is_settled)
    and @rates.annual.all((_, rate) => rate.is_settled)
}

fn GroupRates.new(stretches: [Chain], decimals: Decimals) -> GroupRates {
  var short = Map<Period, Figure>(), annual = Map<Period, Figure>()
  for stretch in stretches {
    for period, movement in stretch.movements(1) { short[period] = round(movement.rate, decimals) }
    for period, movement in stretch.movements(stretch.periods[0].frequency.per_year) {
      annual[period] = round(movement.rate, decimals)
    }

    for year, rate in rates_of_averages(stretch, decimals) { annual[year] = rate }
  }

  GroupRates { short, annual }
}

pub proof fn base_year_changes_no_rate(
  prices: Prices,
  baskets: [Basket],
  files: GroupFiles,
  a: Settings,
  b: Settings,
) {
  require a.rate_decimals == b.rate_decimals, a.precision == b.precision
  claim if Release.new(prices, baskets, a, files) returns one {
    if Release.new(prices, baskets, b, files) returns other {
      identical(one.rates, other.rates)
        and one.group_indexes.size == other.group_indexes.size
        and every at, group in one.group_indexes {
          group.name == other.group_indexes[at].name
            and identical(group.rates, other.group_indexes[at].rates)
        }
    }
  }
}

spec fn have_same_headlines(a: Map<Period, Change>, b: Map<Period, Change>) -> Bool {
  every period, change in a {
    b.get(period) is some(same) and same.headline.total == change.headline.total
  }
}

pub proof fn grouping_changes_no_headline(
  prices: Prices,
  baskets: [Basket],
  settings: Settings,
  a: GroupFiles,
  b: GroupFiles,
) {
  claim if Release.new(prices, baskets, settings, a) returns one {
    if Release.new(prices, baskets, settings, b) returns other {
      identical(one.levels, other.levels)
        and identical(one.rates.of_averages, other.rates.of_averages)
        and have_same_headlines(one.rates.short, other.rates.short)
        and have_same_headlines(one.rates.annual, other.rates.annual)
    }
  }
}

pub proof fn release_has_every_loss(
  prices: Prices,
  baskets: [Basket],
  settings: Settings,
  files: GroupFiles,
) {
  claim if Release.new(prices, baskets, settings, files) returns release {
    losses(prices, baskets) returns found and release.losses == found
  }
}
