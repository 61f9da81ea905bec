import random
import ./chain { percent_change }
import ./economy { Economy, Item, draw_settings }
import ./helpers { prices_csv, release_of, weights_csv }
import ./label { Label, Subject, figures }
import ./model { Truth }
import ./notes

data Checked { label: Label, figure: Figure, truth: Truth }

fn check_against_model(economy: Economy, settings: Settings) -> List<Checked> {
  truths = model.truths(economy, settings)
  found = figures(economy.release(settings))
  expect found.size == truths.size

  found.map((label, figure) => {
    truth = truths.get(model.name_of(label)) else panic("the model has no {label}")
    model.check_figure(figure, truth, is_precise: settings.precision >= 40)
    Checked { label, figure, truth }
  })
}

test "every figure's bounds and digits agree with the model" (seed: u32) {
  _ = check_against_model(Economy.new(seed), draw_settings(seed))
}

test "with groups, every figure's bounds and digits agree with the model" (seed: u32) {
  _ = check_against_model(Economy.grouped(seed), draw_settings(seed))
}

test "each kind of tie is drawn, and is either rounded as the model says or flagged" {
  set_time_limit(120s)
  var seen = Set<Text>()
  for seed in 0..100 {
    for checked in check_against_model(Economy.new(u32(seed)), Settings { base_year: 2020 }) {
      if not checked.truth.is_tied { continue }
      direction = if checked.truth.value.sign() < 0 { "fall" } else { "rise" }
      kind: Text = match checked.label {
        Label { measure: :index, .. } => "level"
        Label { subject: :headline, .. } => direction
        else => "contribution"
      }

      seen.add("{if checked.figure.is_settled { "settled" } else { "flagged" }} {kind}")
    }
  }

  expect seen.keys().sorted() == [
    "flagged contribution",
    "flagged fall",
    "flagged level",
    "flagged rise",
    "settled contribution",
    "settled fall",
    "settled level",
    "settled rise",
  ]
}

test "the base year has to be complete" {
  expect release_of("2024-Q2", ["Food tea 1 1 1 1"], ["2024-Q2 Food=1"], Settings {
    base_year: 2024,
  }) fails Invalid { message: "the prices don't cover all of the base year, 2024" }
}

test "a release is settled just when each of its figures is" (seed: u32, index: u8, rate: u8) {
  settings = Settings {
    base_year: 2020,
    index_decimals: index % 5,
    rate_decimals: rate % 5,
    precision: 8,
  }

  for economy in [Economy.new(seed), Economy.grouped(seed)] {
    found = economy.release(settings)
    expect found.is_settled() == figures(found).all((_, figure) => figure.is_settled)
  }
}

test "the unrounded levels give the same rates on either base" (seed: u32) {
  found = Economy.new(seed).release(Settings { base_year: 2020 + seed % 2 })
  for period, change in found.changes.annual {
    before = found.headline.levels.get(period.plus(-found.frequency.per_year))
      else panic("a rate starts at a level")
    after = found.headline.levels.get(period) else panic("a rate ends at a level")

    // The bounds keep 40 digits in all.
    decimals = min(30, 36 - change.headline.total.digits().size)
    gap = round(
      percent_change(before.unrounded, after.unrounded).minus(change.headline.total.unrounded),
      decimals,
    )
    expect gap.is_settled and gap.units.is_zero()
  }
}

fn check_later_prices(seed: u32, periods: u8, is_grouped: Bool = false) {
  settings = Settings { ..draw_settings(seed), base_year: 2020 }
  var economy = Economy.new(seed)
  if is_grouped { economy.draw_groups(seed) }
  later = economy.release(settings)
  later_figures = figures(later)
  economy.end_at(economy.last - 1 - periods % economy.per_year)
  earlier = economy.release(settings)

  // If bounds are far too wide, a row's flagged guesses depend on how many columns it has.
  may_guess_anew = settings.precision < 40 and earlier.categories != later.categories
  for label, figure in figures(earlier) {
    again = later_figures.get(label) else panic("the later edition has no {label}")
    is_guess = label.is_contribution() and not again.is_settled
    if not (may_guess_anew and is_guess) {
      expect again.flagged_digits() == figure.flagged_digits()
    }

    expect again.unrounded.low.equals(figure.unrounded.low)
    expect again.unrounded.high.equals(figure.unrounded.high)
  }
}

test "adding later prices changes no earlier figure, nor its bounds" (seed: u32, periods: u8) {
  check_later_prices(seed, periods)
}

test "with groups, adding later prices changes no earlier figure, nor its bounds" (
  seed: u32,
  periods: u8,
) {
  check_later_prices(seed, periods, is_grouped: true)
}

test "later prices that reorder the rows change no earlier figure, where several catch up at once" {
  check_later_prices(98, 0)
}

test "a category that joins changes no earlier figure, but for flagged guesses at a low precision" {
  check_later_prices(1_306_304_706, 17)
}

// A category that's left out comes first, and then a far-off basket. With neither, it's accepted.
fn check_refusal(economy: Economy) {
  var reasons = List<Text>()
  for category in economy.categories() {
    for period in economy.first..=economy.last {
      if not economy.is_omitted(category, period) { continue }
      reasons.push("from {economy.period_name(economy.basket_start(period))} leave out {category},")
    }
  }

  if reasons.is_empty() {
    reasons = economy.baskets.keys()
      .filter(from => from > economy.last + economy.per_year)
      .map(from => "from {economy.period_name(from)} start more than a year after")
  }

  _ = economy.release(Settings { base_year: 2020 }) catch e {
    expect reasons.any(words => e.message.contains(words))
    return
  }

  expect reasons == []
}

test "a basket may wait for a year and no longer" (seed: u32, wait: u8) {
  var economy = Economy.new(seed)
  expected = economy.release(Settings { base_year: 2020 })
  from = economy.last + 3 + wait % (2 * economy.per_year)
  economy.baskets[from] = Map.of_pairs([("Pets", 1)])
  check_refusal(economy)
  if from <= economy.last + economy.per_year {
    expect economy.release(Settings { base_year: 2020 }) == expected
  }
}

test "any basket with a far-off year is named, unless a category is left out" (seed: u32, at: u8) {
  var economy = Economy.new(seed)
  from = economy.baskets.keys()[at % economy.baskets.size]
  weights = economy.baskets.swap_remove(from) else panic("this is one of its keys")
  economy.baskets[from + 18 * economy.per_year] = weights
  check_refusal(economy)
}

test "a stray price or a mistyped year is refused for any category that it leaves out" (seed: u32) {
  var economy = Economy.new(seed), rng = random.stream(seed, 3)
  categories = economy.categories()
  category = categories[rng.below(categories.size)]
  from = economy.baskets.keys()[rng.below(economy.baskets.size)]
  if rng.chance(0.5) {
    near = (from + rng.between(-2, 1)).clamp(economy.first, economy.last)
    economy.prices[Item { category, number: 9 }] = Map.of_pairs([(near, 10_000)])
  } else {
    edit weights = economy.baskets.get(from) else panic("this is one of its keys")
    if weights.any((other, weight) => other != category and weight > 0) {
      weights.retain((other, _) => other != category)
    }

    economy.baskets[30 * economy.per_year] = Map.of_pairs([(category, 1)])
  }

  check_refusal(economy)
}

test "a mistyped character gives a release or a refusal, and never a panic" {
  prices = prices_csv("2024-Q1", ["Food tea 1 2.5 3 4", "Food jam - 2 3 -", "Rent flat - 1 1 1"])
  weights = weights_csv(["2024-Q1 Food=1", "2024-Q3 Food=1 Rent=2"])
  var refused = 0, tried = 0
  for at in 0..prices.size + weights.size {
    for typo in "0249.,-Q\n\"".bytes {
      var bytes = concat([prices, weights])
      bytes[at] = typo
      tried += 1
      both = bytes.utf8_lossy()
      _ = Release.new(
        input.read_prices(both[..prices.size]),
        input.read_weights(both[prices.size..]),
        Settings { base_year: 2024 },
      ) catch Invalid(_) {
        refused += 1
      }
    }
  }

  expect 0 < refused < tried
}

// One subject's figures, with their bounds and notes.
fn figures_of(release: Release, subject: Subject) -> List<(Period, label.Measure, Figure, Text?)> {
  noted = notes.notes(release, release.periods[0])
  figures(release).filter_map((label, figure) => if label.subject == subject {
    (label.period, label.measure, copy figure, copy noted.get(label))
  } else {
    none
  })
}

test "grouping changes no figure of the headline's, nor its bounds or its note" (seed: u32) {
  settings = draw_settings(seed)
  expect figures_of(Economy.grouped(seed).release(settings), :headline)
    == figures_of(Economy.new(seed).release(settings), :headline)
}

test "nothing outside a group changes its own figures, nor their bounds or notes" (seed: u32) {
  var economy = Economy.grouped(seed), rng = random.stream(seed, 5)
  settings = draw_settings(seed)
  groups = economy.groups_and_aggregates()
  (group, members) = groups[rng.below(groups.size)]
  before = figures_of(economy.release(settings), :group(group))

  for item, edit prices in economy.prices {
    if members.has(item.category) { continue }
    for _, edit price in prices { price = rng.between(1, 99_999) }
  }

  for _, edit weights in economy.baskets {
    has_weight = weights.any((category, weight) => members.has(category) and weight > 0)
    for category, edit weight in weights {
      if not members.has(category) {
        weight *= rng.between(if has_weight { 0 } else { 1 }, 99)
      }
    }
  }

  expect figures_of(economy.release(settings), :group(group)) == before
}

test "a group that always has weight is the headline of an edition of its categories alone" {
  set_time_limit(120s)
  var compared = 0
  for seed in 0..60 {
    economy = Economy.grouped(u32(seed))
    settings = draw_settings(u32(seed))
    for (group, members) in economy.groups_and_aggregates() {
      var alone = Economy.new(u32(seed))
      alone.prices.retain((item, _) => members.has(item.category))
      for _, edit weights in alone.baskets {
        weights.retain((category, _) => members.has(category))
      }

      if alone.baskets.any((_, weights) => weights.values().sum() == 0) { continue }

      compared += 1
      expect figures_of(economy.release(settings), :group(group))
        == figures_of(alone.release(settings), :headline)
    }
  }

  expect compared >= 30
}
