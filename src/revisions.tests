import ./economy { Economy, draw_editions, draw_settings }
import ./figure { round }
import ./grouping { GroupFiles }
import ./helpers { between, exact, groups_csv, release_of, when }
import ./model { Name, Truth }
import ./real { Real }
import ./release { Settings }

fn Difference.summary(self) -> Text {
  parts = @parts else return @cause.title
  "{@cause.title}: {parts.parts.map(part => part.flagged_digits().without_trailing_zeros()).join(" ")}"
}

fn Comparison.matched_in(self) -> Period? { @matches.get(:headline)?.period }

fn explained(earlier: Str, later: Str, to_earlier_base: Bounds? = none) -> Text {
  explain(round(exact(earlier), 1), round(exact(later), 1), to_earlier_base).summary()
}

test "a difference is split into revision, base year and rounding" {
  expect explained("2.31", "2.52") == "revision: 0.21 0 -0.01"
  expect explained("2.349", "2.351") == "small revision, mostly rounding: 0.002 0 0.098"
  expect explained("2.34", "2.26") == "revision hidden by rounding: -0.08 0 0.08"
  expect explained("125.05", "100.04", exact("1.25")) == "new base year: 0 -25.01 -0.09"
  expect explained("124", "100", exact("1.25")) == "revision and new base year: 1 -25 0"
  expect explained("2.31", "2.31") == "unchanged: 0 0 0"
  expect explain(round(exact("2.34"), 1), round(exact("2.34"), 2), none).summary()
    == "rounding: 0 0 0.04"
}

test "wide bounds aren't taken to mean that nothing changed" {
  wide = round(between("2.30", "2.31"), 1)
  expect explain(wide, wide, none).cause == :unsettled
}

test "a new base year alone revises nothing, and only moves levels" (seed: u32) {
  economy = Economy.new(seed)
  found = compare(
    economy.release(Settings { base_year: 2020 }),
    economy.release(Settings { base_year: 2021 }),
  )
  for label, difference in found.differences {
    has_moved = label.measure is :index and difference.earlier?.units != difference.later?.units
    expect difference.cause == if has_moved { :base } else { :unchanged }
  }
}

test "a new base year revises nothing of a group's, though its levels may come and go" (seed: u32) {
  economy = Economy.grouped(seed)
  found = compare(
    economy.release(Settings { base_year: 2020 }),
    economy.release(Settings { base_year: 2021 }),
  )
  for label, difference in found.differences {
    has_moved = label.measure is :index and difference.earlier?.units != difference.later?.units
    expect difference.cause == match (difference.earlier, difference.later) {
      _ if not has_moved => :unchanged
      (none, _) => :added
      (_, none) => :withdrawn
      else => :base
    }
  }
}

test "moving categories revises only groups' figures" (seed: u32) {
  var economy = Economy.grouped(seed)
  earlier = economy.release(Settings { base_year: 2020 })
  economy.draw_groups(~seed)
  for label, difference in compare(earlier, economy.release(Settings {
    base_year: 2020,
  })).differences {
    if label.subject is :group(_) | :group_contribution(_) { continue }
    has_moved = label.is_contribution() and difference.earlier?.units != difference.later?.units
    expect difference.cause == if has_moved { :rounding } else { :unchanged }
  }
}

test "a corrected price is found under a new base year, and nowhere else" (seed: u32) {
  var economy = Economy.new(seed)
  earlier = economy.release(Settings { base_year: 2020 })
  category = economy.correct_price(economy.last, 100)
  found = compare(earlier, economy.release(Settings { base_year: 2021, index_decimals: 2 }))
  last = when(economy.period_name(economy.last))
  for label, difference in found.differences {
    is_affected = [last, last.year()].has(label.period)
      and (label.subject is :headline or label.subject == :category(category))
    expect difference.cause.is_revision == is_affected
  }
}

test "a price in the year where the levels are matched revises them all" (
  seed: u32,
  is_rebased: Bool,
) {
  var economy = Economy.new(seed)
  earlier = economy.release(Settings { base_year: 2020 })
  _ = economy.correct_price(economy.per_year - 1, 100)
  found =
    compare(earlier, economy.release(Settings { base_year: if is_rebased { 2021 } else { 2020 } }))
  for label, difference in found.differences {
    if label.measure is not :index { continue }
    expect difference.cause.is_revision == (label.period != Period.whole_year(2020))
  }
}

test "a price in the new base year revises nothing that came before it" (seed: u32, step: u8) {
  var economy = Economy.new(seed)
  earlier = economy.release(Settings { base_year: 2020 })
  at = economy.per_year + step % economy.per_year
  _ = economy.correct_price(at, 100)
  corrected = when(economy.period_name(at))
  found = compare(earlier, economy.release(Settings { base_year: 2021 }))
  for label, difference in found.differences {
    limit = if label.period.frequency is :annual { corrected.year() } else { corrected }
    if label.period.ordinal < limit.ordinal { expect not difference.cause.is_revision }
    if label.period == corrected and label.subject is :headline {
      expect difference.cause.is_revision
    }
  }
}

// What the later figures under this name's measure and category are multiplied by, to put them on
// the earlier base.
fn true_factor(was: Map<Name, Truth>, now: Map<Name, Truth>, of: Name, choices: [Text]) -> Real {
  if not of.measure.ends_with("index") { return Real(1) }
  for period in choices {
    name = Name { ..of, period }
    if was.get(name) is some(one) and now.get(name) is some(other) {
      return one.value.over(other.value)
    }
  }

  panic("this level's own period is one of the choices")
}

fn true_cause(revision: Real, rebasing: Real, rounding: Real) -> Cause {
  is_visible = real.sum([revision, rebasing, rounding]).sign() != 0
  if revision.sign() == 0 {
    return if not is_visible {
      :unchanged
    } else if rebasing.sign() == 0 {
      :rounding
    } else {
      :base
    }
  }

  if rebasing.sign() != 0 { return :revision_and_base }
  if not is_visible { return :hidden_revision }
  if revision.abs().compare(rounding.abs()) < 0 { :small_revision } else { :revision }
}

fn check_difference(found: Difference, was: Truth, now: Truth, factor: Real, is_precise: Bool) {
  revision = now.value.times(factor).minus(was.value)
  rebasing = now.value.times(Real(1).minus(factor))
  rounding = now.published.minus(now.value).minus(was.published.minus(was.value))
  change = now.published.minus(was.published)
  total = Truth { value: change, published: change, decimals: max(was.decimals, now.decimals) + 3 }

  split = found.parts else panic("a figure of both editions has its difference split")
  expect split.total.flagged_digits() == total.digits() and split.parts.size == 3
  for at, truth in model.share_out(total, [revision, rebasing, rounding]) {
    model.check_figure(split.parts[at], truth, is_precise)
  }

  // These hold however wide the bounds are.
  if found.cause.is_revision {
    expect revision.sign() != 0
  } else if found.cause != :unsettled {
    expect revision.rounded(total.decimals).sign() == 0
  }

  if is_precise {
    expect found.cause == true_cause(revision, rebasing, rounding)
  }
}

fn check_against_model(seed: u32, is_grouped: Bool = false) -> Comparison {
  first = draw_settings(seed)
  second = draw_settings(~seed)
  var (before, after) = draw_editions(seed, first.base_year, second.base_year)
  if is_grouped {
    before.draw_groups(seed)
    after.draw_groups(if seed % 3 == 0 { ~seed } else { seed })
  }

  earlier = before.release(first)
  later = after.release(second)
  was = model.truths_as_printed(before, earlier)
  now = model.truths_as_printed(after, later)
  periods = List.filled_by(after.last - after.first + 1, at => after.period_name(after.first + at))
  choices = [first, second].map(settings => "{settings.base_year}") + periods
  is_precise = min(first.precision, second.precision) >= 40

  found = compare(earlier, later)
  expect found.differences.size == Set.of(was.keys() + now.keys()).size
  for label, difference in found.differences {
    name = model.name_of(label)
    expect difference.earlier?.digits() == was.get(name)?.digits()
    expect difference.later?.digits() == now.get(name)?.digits()
    if was.get(name) is some(one) and now.get(name) is some(other) {
      check_difference(difference, one, other, true_factor(was, now, name, choices), is_precise)
    } else {
      expect difference.cause == if was.has(name) { :withdrawn } else { :added }
    }
  }

  found
}

test "each difference has the model's cause, and its parts have the model's sizes" (seed: u32) {
  _ = check_against_model(seed)
}

test "with the same groups or others, each difference has the model's cause and parts" (seed: u32) {
  _ = check_against_model(seed, is_grouped: true)
}

test "the drawn comparisons have every cause, and every way to match the levels" {
  set_time_limit(120s)
  var causes = Set<Cause>(), matches = Set<Text>()
  for seed in 0..60 {
    found = check_against_model(u32(seed))
    causes.extend(found.differences.map((_, difference) => difference.cause))
    matches.add(match found.matched_in() {
      none => "one base"
      some(period) if period.frequency is not :annual => "first shared period"
      some(year) if year.ordinal == draw_settings(u32(seed)).base_year => "earlier base"
      some(_) => "later base"
    })
  }

  expect causes == Set.of(Cause.all)
  expect matches.keys().sorted()
    == ["earlier base", "first shared period", "later base", "one base"]
}

fn tea(first: Str, prices: Str, base_year: period.Year) -> Release {
  release_of(first, ["Food tea {prices}"], ["{first} Food=1"], Settings { base_year })
}

test "editions that cover different years are matched where they overlap" {
  earlier = tea("2020-Q1", "1 2 3 4 5 6 7 8", 2020)
  expect compare(earlier, tea("2021-Q1", "5 6 7 8", 2021)).matched_in() == Period.whole_year(2021)

  found = compare(earlier, tea("2021-Q3", "7 8 9 10 11 12", 2022))
  expect found.matched_in() == when("2021-Q3")
  causes = when("2021-Q2")
    .through(when("2022-Q1"))
    .filter_map(period => found.differences.get(Label { period, measure: :index })?.cause)
  expect causes == [:withdrawn, :base, :base, :added]

  expect compare(earlier, tea("2022-Q1", "1 1 1 1", 2022)) fails Invalid {
    message: "the editions have no period in common",
  }
}

// The group Fuel has Coal alone, which has no weight in the quarter that's given.
fn coal(prices: Str, gap: Str, base_year: period.Year) -> Release {
  release_of(
    "2020-Q1",
    ["Rent flat {"1 ".repeat(12)}", "Coal sack {prices}"],
    ["2020-Q1 Rent=1 Coal=1", "{gap} Rent=1 Coal=0", "{when(gap).plus(1)} Rent=1 Coal=1"],
    Settings { base_year },
    GroupFiles { aggregates: input.read_groups(groups_csv(["Fuel Coal"])) },
  )
}

test "a group falls back on its own, even if the headline is matched in the earlier base year" {
  // Coal's price for 2021-Q1 is corrected, so the causes show where its levels were matched.
  (earlier_gap, later_gap, later_base, expected) = each(
    ("2022-Q4", "2020-Q3", 2021, [Cause.revision_and_base, :revision_and_base]),  // In 2021.
    ("2021-Q4", "2020-Q3", 2022, [Cause.revision_and_base, :base]),               // In 2020-Q3.
    ("2021-Q1", "2021-Q1", 2022, [Cause.added, :added]),                          // Nowhere.
  )

  found = compare(
    coal("1 2 3 4 5 6 7 8 9 10 11 12", earlier_gap, 2020),
    coal("1 2 3 4 5.5 6 7 8 9 10 11 12", later_gap, later_base),
  )
  expect found.matched_in() == Period.whole_year(2020)
  for at, period in [when("2021-Q1"), when("2021-Q2")] {
    label = Label { period, measure: :index, subject: :group("Fuel") }
    expect found.differences.get(label)?.cause == expected[at]
  }
}
