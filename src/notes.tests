import ./helpers { release_of, when }
import ./model { Economy, quarters }
import ./release { Settings }

fn notes_for(first: Str, prices: Str) -> List<Text> {
  release =
    release_of(first, ["Food tea {prices}"], ["{first} Food=1"], Settings { base_year: 2024 })
  notes(release).map((label, note) => "{label}: {note}")
}

test "figures that a reader can reproduce have no notes" {
  expect notes_for("2024-Q1", "100 100 100 100 102").is_empty()
}

test "small rises that each round to nothing still add up over a year" {
  expect notes_for("2024-Q1", "99.94 99.98 100.02 100.06 100.1") == [
    "2024-Q2 quarterly rate: The figure 0.0 stands for 0.0400. The published index, 99.9 to 100.0, gives 0.1.",
    "2024-Q4 quarterly rate: The figure 0.0 stands for 0.0400. The published index, 100.0 to 100.1, gives 0.1.",
    "2025-Q1 annual rate: The figure 0.2 stands for 0.1601. The published quarterly rates compound to 0.0.",
  ]
}

test "an average of rounded levels can differ" {
  expect notes_for("2024-Q1", "100 100 100 100 100.06 100.06 100 100").has(
    "2025 index: The figure 100.0 stands for 100.0300. The published quarterly levels average 100.1."
  )
}

test "after hyperinflation, an early level rounds to zero" {
  expect notes_for("2023-Q4", "1 10000 10000 10000 10000")[0]
    == "2024-Q1 quarterly rate: The figure 999900.0 stands for 999900.0000. "
      + "The published index for 2023-Q4 is 0.0, so it gives no rate."
}

fn tenths(figure: Figure?) -> Int { figure?.units.to_int() else panic("the figure is published") }

fn rate_in_tenths(before: Int, after: Int) -> Int {
  (after - before).mul_div(1000, before, :half_up) else panic("the model's rates are small")
}

test "a figure has a note just when a reader's sum gives another answer" (seed: u32) {
  release = Economy.new(seed).release(Settings { base_year: 2020 })
  noted = notes(release)
  periods = release.periods
  levels = periods.map(period => tenths(release.levels.get(period)))
  short = periods[1..].map(period => tenths(release.rates.short.get(period)?.total))

  for at in 1..quarters {
    expect noted.has(Label { period: periods[at], measure: :short_rate })
      == (rate_in_tenths(levels[at - 1], levels[at]) != short[at - 1])
  }

  for at in 4..quarters {
    annual = tenths(release.rates.annual.get(periods[at])?.total)
    var compounded = 1
    for rate in short[at - 4..at] { compounded *= 1000 + rate }
    note = noted.get(Label { period: periods[at], measure: :annual_rate }) else ""
    expect note.contains("gives") == (rate_in_tenths(levels[at - 4], levels[at]) != annual)
    expect note.contains("compound") == (rate_in_tenths(1000.pow(4), compounded) != annual)
  }

  year = when("2021-Q1").year()
  average = tenths(release.levels.get(year))
  expect noted.has(Label { period: year, measure: :index })
    == ((levels[4..8].sum() + 2) / 4 != average)
  expect noted.has(Label { period: year, measure: :annual_rate })
    == (rate_in_tenths(1000, average) != tenths(release.rates.of_averages.get(year)))
}

test "the rate between two years' averages is checked too" {
  expect notes_for("2023-Q1", "50.04 50.04 50.04 50.04 100 100 100 100").has(
    "2024 annual rate: The figure 99.8 stands for 99.8401. The published index, 50.0 to 100.0, gives 100.0."
  )
}
