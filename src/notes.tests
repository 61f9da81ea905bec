import ./economy { Economy, draw_settings }
import ./figure { round }
import ./helpers { release_of }
import ./model
import ./reader { Reader }
import ./release { Settings }

fn notes_for(first: Str, prices: Str) -> List<Text> {
  release =
    release_of(first, ["Food tea {prices}"], ["{first} Food=1"], Settings { base_year: 2024 })
  notes(release, release.periods[0]).map((label, note) => "{label}: {note}")
}

test "figures that a reader can reproduce have no notes" {
  expect notes_for("2024-Q1", "100 100 100 100 102").is_empty()
}

test "small rises that each round to nothing still add up over a year" {
  expect notes_for("2024-Q1", "99.94 99.98 100.02 100.06 100.1") == [
    "2024-Q2 index: The figure 100.0 stands for 99.9800. The published quarterly rate, 0.0 on 99.9, gives 99.9.",
    "2024-Q2 quarterly rate: The figure 0.0 stands for 0.0400. The published index, 99.9 to 100.0, gives 0.1.",
    "2024-Q4 index: The figure 100.1 stands for 100.0600. The published quarterly rate, 0.0 on 100.0, gives 100.0.",
    "2024-Q4 quarterly rate: The figure 0.0 stands for 0.0400. The published index, 100.0 to 100.1, gives 0.1.",
    "2025-Q1 annual rate: The figure 0.2 stands for 0.1601. The published quarterly rates compound to 0.0.",
  ]
}

test "an average of rounded levels can differ" {
  expect notes_for("2024-Q1", "100 100 100 100 100.06 100.06 100 100").has(
    "2025 index: The figure 100.0 stands for 100.0300. The published quarterly levels average 100.1."
  )
}

test "after hyperinflation, an early level rounds to zero" {
  expect notes_for("2023-Q4", "1 10000 10000 10000 10000")[..2] == [
    "2024-Q1 index: The figure 100.0 stands for 100.0000. "
      + "The published quarterly rate, 999900.0 on 0.0, gives 0.0.",
    "2024-Q1 quarterly rate: The figure 999900.0 stands for 999900.0000. "
      + "The published index for 2023-Q4 is 0.0, so it gives no rate.",
  ]
}

test "a level that the published rate doesn't lead to has a note" {
  expect notes_for("2024-Q1", "100 100 100 100 300 300.4") == [
    "2025-Q2 index: The figure 300.4 stands for 300.4000. "
      + "The published quarterly rate, 0.1 on 300.0, gives 300.3.",
    "2025-Q2 annual rate: The figure 200.4 stands for 200.4000. "
      + "The published quarterly rates compound to 200.3.",
  ]
}

test "a rate between averages that the published levels don't give has a note" {
  expect notes_for("2024-Q1", "100 100 100 100 100.06 100.06 100 100").has(
    "2025 annual rate: The figure 0.0 stands for 0.0300. "
      + "The published quarterly levels, totaled for each year, give 0.1."
  )
}

test "a note doesn't put a value on a tie that it's just short of" {
  expect notes_for("2024-Q1", "100 100 100 100.24996") == [
    "2024-Q4 index: The figure 100.2 stands for 100.1874. The published quarterly rate, 0.2 on 99.9, gives 100.1.",
    "2024-Q4 quarterly rate: The figure 0.2 stands for 0.24996. The published index, 99.9 to 100.2, gives 0.3.",
  ]
  expect notes_for("2024-Q1", "100 100 100 99.750004") == [
    "2024-Q4 index: The figure 99.8 stands for 99.8124. The published quarterly rate, -0.2 on 100.1, gives 99.9.",
    "2024-Q4 quarterly rate: The figure -0.2 stands for -0.249996. The published index, 100.1 to 99.8, gives -0.3.",
  ]
}

test "a figure has a note just when a reader's sum gives another answer" (seed: u32) {
  check_notes(Economy.new(seed), draw_settings(seed))
}

test "a group's figure has a note just when a sum that can be done gives another answer" (
  seed: u32,
) {
  check_notes(Economy.grouped(seed), draw_settings(seed))
}

fn check_notes(economy: Economy, settings: Settings) {
  release = economy.release(settings)
  reader = Reader.new(economy, model.truths_as_printed(economy, release), settings.base_year)
  noted = notes(release, release.periods[0])
  for label, figure in figures(release) {
    name = model.name_of(label)
    truth = reader.truths.get(name) else panic("the model has no {label}")
    note = noted.get(label) else ""
    var remarks = copy reader.remarks.get(name) else ""
    if not figure.is_settled {
      expect note.starts_with("The figure {truth.digits()} isn't settled.")
      expect note.ends_with(remarks) and note.count("published") == remarks.count("published")
      continue
    }

    alone = truth.value.digits(truth.decimals)
    is_alone_settled = round(figure.unrounded, truth.decimals).is_settled
    if not is_alone_settled {
      remarks += " It may have been moved, so that the contributions add up."
    } else if alone != truth.digits() {
      remarks += " It's moved from {alone}, so that the contributions add up."
    }

    var finer = round(figure.unrounded, truth.decimals + 3)
    while is_alone_settled and model.to_real(finer.published()).digits(truth.decimals) != alone {
      finer = round(figure.unrounded, finer.decimals + 1)
    }

    value = if finer.is_settled { truth.value.digits(finer.decimals) } else { "{finer.digits()}?" }
    opening = "The figure {truth.digits()} stands for {value}."
    expect note == if remarks.is_empty() { "" } else { opening + remarks }
  }
}

test "a rate between averages has a note if the published averages don't give it" {
  expect notes_for("2023-Q1", "50.04 50.04 50.04 50.04 100 100 100 100").has(
    "2024 annual rate: The figure 99.8 stands for 99.8401. The published index, 50.0 to 100.0, gives 100.0. "
      + "The published quarterly levels, totaled for each year, give 100.0."
  )
}

// Food is just short of 0.15. It's moved up if Rent lifts the headline to 0.2, and otherwise isn't.
test "a contribution has a note if the bounds can't tell whether it was moved" {
  (rent, digits) = each(("100.02", "0.2"), ("99.98", "0.1"))
  release = release_of(
    "2024-Q1",
    ["Food tea 100 100 100 100.2999999", "Rent flat 100 100 100 {rent}"],
    ["2024-Q1 Food=1 Rent=1"],
    Settings { base_year: 2024, precision: 7 },
  )

  expect release.is_settled()
  expect notes(release, release.periods[0])
      .get(Label { period: release.periods[3], measure: :short_rate, subject: :category("Food") })
    == "The figure {digits} stands for 0.1500. It may have been moved, so that the contributions add up."
}
