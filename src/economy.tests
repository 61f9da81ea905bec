// Draws an edition's prices and weights, in any shape that the program accepts.
import json
import random { Rng }
import ./grouping { GroupFiles }
import ./helpers { groups_csv }
import ./input
import ./release { Release, Settings }

const names: List<Text> = ["Rent", "Food", "Travel", "Coal", "Books"]

pub data Item { category: Text, number: Int }

// Periods are counted from the first of 2020, so those of 2019 are negative.
pub data Economy {
  per_year: Int,
  first: Int,
  last: Int,
  prices: Map<Item, Map<Int, Int>>,   // By item and period, in ten-thousandths.
  baskets: Map<Int, Map<Text, Int>>,  // By the period that they take over in, earliest first.
  groups: Map<Text, List<Text>> = Map(),
  aggregates: Map<Text, List<Text>> = Map(),
}

type Climate =
  | ordinary
  | wild   // Prices change a thousandfold, so some levels round to zero.
  | round  // Prices move together by round steps, so figures and remainders often tie.

// It's monthly or quarterly, covers all of 2020 and 2021, and may start and end in mid-year.
pub fn Economy.new(seed: u32) -> Economy {
  var rng = random.new(seed)
  per_year = if rng.chance(0.5) { 12 } else { 4 }
  first = if rng.chance(0.25) { 0 } else { -rng.below(per_year) }
  last = 2 * per_year - 1 + rng.below(per_year)
  climate = [Climate.ordinary, :wild, :round, :round][rng.below(4)]

  var economy = Economy { per_year, first, last, prices: Map(), baskets: Map() }
  economy.draw_baskets(edit rng)
  for category in economy.categories() {
    economy.draw_prices(category, climate, edit rng)
    economy.mend_omissions(category)
  }

  economy
}

pub fn Economy.grouped(seed: u32) -> Economy {
  var economy = Economy.new(seed)
  economy.draw_groups(seed)
  economy
}

// Draws groups, aggregates or both. Some of them share a category's name.
pub fn Economy.draw_groups(edit self, seed: u32) {
  var rng = random.stream(seed, 4), categories = @categories()
  var titles: List<Text> = ["Rent", "Goods", "Services", "Core", "Food"]
  rng.shuffle(edit categories)
  rng.shuffle(edit titles)
  @groups = Map()
  @aggregates = Map()
  if rng.chance(0.8) {
    for category in categories {
      @groups.get_or_insert(titles[rng.below(3)], []).push(category)
    }
  }

  for title in titles[3..] {
    if @groups.is_empty() or rng.chance(0.4) {
      @aggregates[title] = rng.sample(categories, rng.between(1, categories.size))
    }
  }
}

pub fn Economy.groups_and_aggregates(self) -> List<(Text, List<Text>)> {
  (@groups.entry_list() + @aggregates.entry_list()).map(entry => (entry.key, entry.value))
}

// Each of a group's stretches, as an economy of its categories alone.
pub fn Economy.stretches(self, members: [Text]) -> List<Economy> {
  var stretches = List<Economy>()
  for period in @first + 1..=@last {
    if members.all(category => @weight(category, period) == 0) { continue }
    if stretches.last()?.last != period - 1 {
      var prices = copy @prices
      prices.retain((item, _) => members.has(item.category))
      stretches.push(Economy {
        per_year: @per_year,
        first: period - 1,
        last: period,
        prices,
        baskets: Map(),
      })
    }

    from = @basket_start(period)
    edit stretch = stretches[stretches.size - 1]
    stretch.last = period
    stretch.baskets[from] = Map.of(members, category => (category, @weight(category, period)))
  }

  stretches
}

// Each basket lists some of the categories, in its own order. The last may come after the prices.
fn Economy.draw_baskets(edit self, edit rng: Rng) {
  start = @first + rng.below(2)
  turnover = if rng.chance(0.5) { 0.3 } else { 0.1 }
  for from in start..=@last + 2 {
    if from > start and not rng.chance(turnover) { continue }
    var listed = rng.sample(names, rng.between(1, names.size))
    rng.shuffle(edit listed)
    var weights = Map.of(listed, category => (category, rng.below(5)))
    weights[listed[rng.below(listed.size)]] = rng.between(1, 4)  // They can't all be zero.
    @baskets[from] = weights
  }
}

// Prices are missing at random, but each step that has a weight keeps one item priced at both ends.
fn Economy.draw_prices(edit self, category: Str, climate: Climate, edit rng: Rng) {
  items = rng.between(1, 4)
  coverage = [0.2, 0.8, 1.0][rng.below(3)]
  var needed = Set<(Int, Int)>()
  for period in @first + 1..=@last {
    if @weight(category, period) == 0 { continue }
    number = rng.below(items)
    needed.extend([(number, period - 1), (number, period)])
  }

  markups = List.filled_by(@last - @first + 1, _ => [0, 0, 0, 25, -25, 100, -100][rng.below(7)])
  for number in 0..items {
    var prices = Map<Int, Int>()
    for period in @first..=@last {
      if needed.has((number, period)) or rng.chance(coverage) {
        prices[period] = match climate {
          :ordinary => rng.between(8000, 13_000)
          :wild => rng.between(1, 99) * 10.pow(rng.between(1, 4))
          // A first price that's out of line leaves a root in the category's index.
          :round if period == @first => (number + 1) * [10_000, 10_000, 5000][rng.below(3)]
          :round if period < @per_year => (number + 1) * 10_000  // So levels can tie as well.
          :round => (number + 1) * (10_000 + markups[period - @first])
        }
      }
    }

    @prices[Item { category, number }] = prices
  }
}

// Where a category is wrongly left out, it loses its prices, or if the next basket needs them, gets
// a weight of zero.
fn Economy.mend_omissions(edit self, category: Str) {
  for period in @first..=@last {
    if not @is_omitted(category, period) { continue }
    if @weight(category, period + 1) > 0 {
      edit weights = @baskets.get(@basket_start(period)) else panic("this is one of its keys")
      weights[category] = 0
    } else {
      for item, edit prices in @prices {
        if item.category == category { prices.retain((priced, _) => priced != period) }
      }
    }
  }
}

// Whether the basket that covers this period leaves the category out, despite a price that counts.
pub fn Economy.is_omitted(self, category: Str, period: Int) -> Bool {
  is_joining = @lists(period + 1, category) and not @has_price(category, period - 1)
  @is_left_out(category, period) and @has_price(category, period) and not is_joining
}

fn Economy.is_left_out(self, category: Str, period: Int) -> Bool {
  @baskets.any((from, _) => from <= period) and not @lists(@basket_start(period), category)
}

fn Economy.lists(self, from: Int, category: Str) -> Bool {
  @baskets.get(from)?.has(category) else false
}

fn Economy.has_price(self, category: Str, period: Int) -> Bool {
  @prices.any((item, prices) => item.category == category and prices.has(period))
}

pub fn Economy.categories(self) -> List<Text> {
  Set.of(@baskets.values().flat_map(weights => weights.keys())).keys()
}

// The weight that applies to the change into this period.
pub fn Economy.weight(self, category: Str, period: Int) -> Int {
  @baskets.get(@basket_start(period))?.get(category) else 0
}

pub fn Economy.basket_start(self, period: Int) -> Int {
  @baskets.keys().filter(from => from <= period).max() else panic("each step has a basket")
}

pub fn Economy.period_name(self, period: Int) -> Text {
  year = 2020 + period.floor_div(@per_year)
  number = period.floor_mod(@per_year) + 1
  if @per_year == 12 { "{year}-{number.zero_pad(2)}" } else { "{year}-Q{number}" }
}

// Raises a price that counts toward the change into this period, and returns its category.
pub fn Economy.correct_price(edit self, period: Int, rise: Int) -> Text {
  for item in @prices.keys() {
    if @weight(item.category, period) == 0 { continue }
    edit prices = @prices.get(item) else panic("this is one of its keys")
    if prices.has(period - 1) and prices.get(period) is some(price) {
      prices[period] = price + rise
      return item.category
    }
  }

  panic("each step has a category with a weight")
}

// Raises a weight of the basket that applies to the change into this period.
pub fn Economy.correct_weight(edit self, period: Int) {
  edit weights = @baskets.get(@basket_start(period)) else panic("this is one of its keys")
  weights.increment(
    weights.filter_map((category, weight) => if weight > 0 { copy category } else { none })[0]
  )
}

// Links the index afresh, with the same weights.
pub fn Economy.renew_basket(edit self, period: Int) {
  weights = copy @baskets.get(@basket_start(period)) else panic("this is one of its keys")
  @baskets[period] = weights
  @baskets =
    Map.of(@baskets.entry_list().sorted_by(entry => entry.key), entry => (entry.key, entry.value))
}

pub fn Economy.start_at(edit self, first: Int) {
  @renew_basket(first + 1)
  @first = first
  @baskets.retain((from, _) => from > first)
  listed = @categories()
  @prices.retain((item, _) => listed.has(item.category))
  for _, edit prices in @prices { prices.retain((period, _) => period >= first) }
}

// No basket may wait for more than a year, so any later ones become one that waits just that long.
pub fn Economy.end_at(edit self, last: Int) {
  @last = last
  for _, edit prices in @prices { prices.retain((period, _) => period <= last) }

  limit = last + @per_year
  far_off = @baskets.filter((from, _) => from > limit)
  @baskets.retain((from, _) => from <= limit)
  for _, weights in far_off {
    edit merged = @baskets.get_or_insert(limit, Map())
    for category, weight in weights { merged.get_or_insert(category, 0) += weight }
  }
}

// What an edition's folder holds, by name.
pub fn Economy.files(self, settings: Settings) -> Map<Text, Text> {
  var files = Map<Text, Text>()
  files["settings.json"] = json.encode(settings)
  files["prices.csv"] = @prices_csv()
  files["weights.csv"] = @weights_csv()
  files["aggregates.csv"] = memberships_csv(@aggregates)
  if not @groups.is_empty() { files["groups.csv"] = memberships_csv(@groups) }
  files
}

// The rows are in no order.
fn Economy.prices_csv(self) -> Text {
  var rows = List<Text>(), rng = random.new(0)
  for item, prices in @prices {
    for period, price in prices {
      amount = "{price / 10_000}.{(price % 10_000).zero_pad(4)}".without_trailing_zeros()
      rows.push("{@period_name(period)},{item.category},item {item.number},{amount}\n")
    }
  }

  rng.shuffle(edit rows)
  "period,category,item,price\n{rows.join("")}"
}

// The latest basket comes first.
fn Economy.weights_csv(self) -> Text {
  baskets = @baskets.map((from, weights) => {
    weights.map((category, weight) => "{@period_name(from)},{category},{weight}\n").join("")
  })

  "from,category,weight\n{baskets.reversed().join("")}"
}

// Draws two editions, with any mix of corrections between them. They may cover different periods.
pub fn draw_editions(seed: u32, earlier_base: Int, later_base: Int) -> (Economy, Economy) {
  var rng = random.stream(seed, 2), earlier = Economy.new(seed), later = Economy.new(seed)
  per_year = earlier.per_year
  if rng.chance(0.3) { _ = later.correct_price(rng.between(1, per_year - 1), 25) }     // In 2020.
  if rng.chance(0.3) { _ = later.correct_price(per_year + rng.below(per_year), 500) }  // In 2021.
  if rng.chance(0.3) {
    _ = later.correct_price(rng.between(later.first + 1, later.last), 1)
  }

  if rng.chance(0.3) {
    later.correct_weight(rng.between(later.first + 1, later.last))
  }

  if rng.chance(0.2) { later.renew_basket(rng.between(later.first + 1, later.last)) }
  if earlier_base == 2020 and rng.chance(0.5) {
    earlier.end_at(rng.between(per_year, earlier.last))
  }

  if later_base == 2021 and rng.chance(0.5) { later.start_at(rng.between(0, per_year)) }
  (earlier, later)
}

// Half of these have the default precision, and many have too little to settle every figure.
pub fn draw_settings(seed: u32) -> Settings {
  var rng = random.stream(seed, 1)
  Settings {
    base_year: rng.between(2020, 2021),
    index_decimals: rng.below(4),
    rate_decimals: rng.below(4),
    precision: if rng.chance(0.5) {
      40
    } else {
      rng.between(1, if rng.chance(0.5) { 8 } else { 60 })
    },
  }
}

pub fn Economy.release(self, settings: Settings) -> Release {
  files = GroupFiles {
    groups: if @groups.is_empty() { none } else { memberships(@groups) },
    aggregates: memberships(@aggregates),
  }

  Release.new(input.read_prices(@prices_csv()), input.read_weights(@weights_csv()), settings, files)
}

fn memberships(groups: Map<Text, List<Text>>) -> input.Memberships {
  input.read_groups(memberships_csv(groups))
}

fn memberships_csv(groups: Map<Text, List<Text>>) -> Text {
  groups_csv(groups.map((name, members) => "{name} {members.join(" ")}"))
}

test "a few dozen draws have every shape" {
  var seen = Set<Text>()
  for seed in 0..40 {
    economy = Economy.new(u32(seed))
    seen.add(
      "{economy.per_year} a year, from {if economy.first == 0 { "its start" } else { "mid-year" }}"
    )
    if not economy.baskets.has(economy.first) { seen.add("weights from the second period") }
    if economy.baskets.any((from, _) => from > economy.last) { seen.add("weights that wait") }
    for item, prices in economy.prices {
      if prices.any((period, _) => economy.is_left_out(item.category, period)) {
        seen.add("a price to join with")
      }
    }

    baskets = economy.baskets.values()
    for at in 1..baskets.size {
      kept = baskets[at - 1].keys().filter(category => baskets[at].has(category))
      if kept.size < baskets[at - 1].size { seen.add("left out") }
      if kept.size < baskets[at].size { seen.add("brought in") }
      if kept != baskets[at].keys().filter(category => kept.has(category)) { seen.add("reordered") }
      if baskets[at].values().has(0) { seen.add("a weight of zero") }
    }
  }

  expect seen.keys().sorted() == [
    "12 a year, from its start",
    "12 a year, from mid-year",
    "4 a year, from its start",
    "4 a year, from mid-year",
    "a price to join with",
    "a weight of zero",
    "brought in",
    "left out",
    "reordered",
    "weights from the second period",
    "weights that wait",
  ]
}

test "the drawn groups have every shape" {
  var seen = Set<Text>()
  for seed in 0..100 {
    economy = Economy.grouped(u32(seed))
    if economy.groups.is_empty() { seen.add("aggregates alone") }
    if economy.aggregates.is_empty() { seen.add("groups alone") }
    for (_, members) in economy.groups_and_aggregates() {
      stretches = economy.stretches(members)
      if stretches.is_empty() { seen.add("never any weight") }
      if not economy.baskets.any(
        (from, weights) => from <= economy.last and members.any(category => weights.has(category))
      ) {
        seen.add("waiting")
      }

      for stretch in stretches {
        holds_2021 = stretch.first <= economy.per_year and stretch.last >= 2 * economy.per_year - 1
        if holds_2021 and stretches.size > 1 { seen.add("a base year in one of several stretches") }
        if not holds_2021 and stretch.last - stretch.first >= economy.per_year {
          seen.add("an annual rate with no levels")
        }
      }
    }
  }

  expect seen.keys().sorted() == [
    "a base year in one of several stretches",
    "aggregates alone",
    "an annual rate with no levels",
    "groups alone",
    "never any weight",
    "waiting",
  ]
}
