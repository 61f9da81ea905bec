import ./economy { Economy }
import ./figure { round }
import ./helpers { between, exact, release_of, when }
import ./release { Settings }

fn Difference.summary(self) -> Text {
  parts = @parts else return @cause.title
  "{@cause.title}: {parts.parts.map(part => part.flagged_digits().without_trailing_zeros()).join(" ")}"
}

fn explained(earlier: Str, later: Str, to_earlier_base: Bounds? = none) -> Text {
  explain(round(exact(earlier), 1), round(exact(later), 1), to_earlier_base).summary()
}

test "a difference is split into revision, base year and rounding" {
  expect explained("2.31", "2.52") == "revision: 0.21 0 -0.01"
  expect explained("2.349", "2.351") == "small revision, mostly rounding: 0.002 0 0.098"
  expect explained("2.34", "2.26") == "revision hidden by rounding: -0.08 0 0.08"
  expect explained("125.05", "100.04", exact("1.25")) == "new base year: 0 -25.01 -0.09"
  expect explained("124", "100", exact("1.25")) == "revision and new base year: 1 -25 0"
  expect explained("2.31", "2.31") == "unchanged: 0 0 0"
  expect explain(round(exact("2.34"), 1), round(exact("2.34"), 2), none).summary()
    == "rounding: 0 0 0.04"
}

test "wide bounds aren't taken to mean that nothing changed" {
  wide = round(between("2.30", "2.31"), 1)
  expect explain(wide, wide, none).cause == :unsettled
}

test "a new base year alone revises nothing, and only moves levels" (seed: u32) {
  economy = Economy.new(seed)
  found = compare(
    economy.release(Settings { base_year: 2020 }),
    economy.release(Settings { base_year: 2021 }),
  )
  for label, difference in found.differences {
    has_moved = label.measure is :index and difference.earlier?.units != difference.later?.units
    expect difference.cause == if has_moved { :base } else { :unchanged }
  }
}

test "a corrected price is found under a new base year, and nowhere else" (seed: u32) {
  var economy = Economy.new(seed)
  earlier = economy.release(Settings { base_year: 2020 })
  category = economy.correct_price(economy.last, 100)
  found = compare(earlier, economy.release(Settings { base_year: 2021, index_decimals: 2 }))
  last = when(economy.period_name(economy.last))
  for label, difference in found.differences {
    is_affected =
      [last, last.year()].has(label.period) and (label.category else category) == category
    expect difference.cause.is_revision == is_affected
  }
}

fn tea(first: Str, prices: Str, base_year: period.Year) -> Release {
  release_of(first, ["Food tea {prices}"], ["{first} Food=1"], Settings { base_year })
}

test "editions that cover different years are matched where they overlap" {
  earlier = tea("2020-Q1", "1 2 3 4 5 6 7 8", 2020)
  expect compare(earlier, tea("2021-Q1", "5 6 7 8", 2021)).reference == Period.whole_year(2021)

  found = compare(earlier, tea("2021-Q3", "7 8 9 10 11 12", 2022))
  expect found.reference == when("2021-Q3")
  causes = when("2021-Q2")
    .through(when("2022-Q1"))
    .filter_map(period => found.differences.get(Label { period, measure: :index })?.cause)
  expect causes == [:withdrawn, :base, :base, :added]

  expect compare(earlier, tea("2022-Q1", "1 1 1 1", 2022)) fails Invalid {
    message: "the editions have no period in common",
  }
}
