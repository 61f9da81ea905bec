import ./fraction { Fraction }
import ./helpers { prices_csv, release_of, weights_csv, when }
import ./label { figures }
import ./model { Economy, quarters }
import ./real { Real }

fn to_real(value: Fraction) -> Real { Real.ratio(value.numerator, value.denominator) }

fn is_around(figure: Figure, value: Real) -> Bool {
  to_real(figure.unrounded.low).compare(value) <= 0 <= to_real(figure.unrounded.high).compare(value)
}

fn is_rounded_from(published: Figure?, value: Real) -> Bool {
  figure = published else return false
  is_around(figure, value) and (not figure.is_settled or figure.digits() == value.digits(1))
}

test "every figure's bounds and digits agree with the model" (seed: u32, precision: u8) {
  economy = Economy.new(seed)
  points = economy.points()
  found = economy.release(Settings { base_year: 2021, precision: 1 + precision % 40 })

  for quarter in 0..quarters {
    period = when("2020-Q1").plus(quarter)
    expect is_rounded_from(
      found.levels.get(period),
      model.percent(points.level(quarter), points.average(2021)),
    )

    for span in [1, 4] {
      listed = if span == 1 {
        found.rates.short.get(period)
      } else {
        found.rates.annual.get(period)
      }

      expect (listed is none) == (quarter < span)
      change = listed else continue
      expect is_rounded_from(
        change.total,
        model.rate(points.level(quarter - span), points.level(quarter)),
      )
      for category, part in change.parts {
        expect is_around(part, points.contribution(category, quarter - span, quarter))
      }
    }
  }

  before = points.average(2020)
  after = points.average(2021)
  expect is_rounded_from(found.levels.get(Period.whole_year(2020)), model.percent(before, after))
  expect is_rounded_from(
    found.rates.of_averages.get(Period.whole_year(2021)),
    model.rate(before, after),
  )
}

test "the base year has to be complete" {
  expect release_of("2024-Q2", ["Food tea 1 1 1 1"], ["2024-Q2 Food=1"], Settings {
    base_year: 2024,
  }) fails Invalid { message: "the prices don't cover all of the base year, 2024" }
}

test "a release is settled just when each of its figures is" (seed: u32, index: u8, rate: u8) {
  settings = Settings {
    base_year: 2020,
    index_decimals: index % 5,
    rate_decimals: rate % 5,
    precision: 8,
  }

  found = Economy.new(seed).release(settings)
  expect found.is_settled() == figures(found).all((_, figure) => figure.is_settled)
}

test "the unrounded levels give the same rates on either base" (seed: u32) {
  found = Economy.new(seed).release(Settings { base_year: 2020 + seed % 2 })
  for period, change in found.rates.annual {
    before = found.levels.get(period.plus(-4)) else panic("a rate starts at a level")
    after = found.levels.get(period) else panic("a rate ends at a level")
    gap = round(percent_change(before.unrounded, after.unrounded).minus(change.total.unrounded), 30)
    expect gap.is_settled and gap.units.is_zero()
  }
}

test "a mistyped character gives a release or a refusal, and never a panic" {
  prices = prices_csv("2024-Q1", ["Food tea 1 2.5 3 4", "Food jam - 2 3 -", "Rent flat - 1 1 1"])
  weights = weights_csv(["2024-Q1 Food=1", "2024-Q3 Food=1 Rent=2"])
  var refused = 0, tried = 0
  for at in 0..prices.size + weights.size {
    for typo in "0249.,-Q\n\"".bytes {
      var bytes = concat([prices, weights])
      bytes[at] = typo
      tried += 1
      both = bytes.utf8_lossy()
      _ = Release.new(
        input.read_prices(both[..prices.size]),
        input.read_weights(both[prices.size..]),
        Settings { base_year: 2024 },
      ) catch Invalid(_) {
        refused += 1
      }
    }
  }

  expect 0 < refused < tried
}
