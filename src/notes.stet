// Words a note for each figure that's unsettled, or that a reader's sum doesn't give.
import ./findings { Finding, findings }
import ./label { Label, figures }
import ./period { Period }
import ./release { Release }
import ./sums { Worksheet }
import ./true_value { true_value }

// Only the figures from `start` on that need a note have an entry.
pub fn notes(release: Release, start: Period) -> Map<Label, Text> {
  claim every label, figure in figures(release) {
    if label.period.is_from(start) { figure.is_settled or result.has(label) }
  }

  claim every label, _ in result { figures(release).has(label) and label.period.is_from(start) }
  claim every label, figure in figures(release) {
    if label.period.is_from(start) and figure.is_settled {
      result.has(label) == not findings(Worksheet.new(release), label, figure).is_empty()
    }
  }

  sheet = Worksheet.new(release)
  var by_label = Map<Label, Text>()
  for label, figure in sheet.published {
    invariant every noted, _ in by_label { not _rest.has(noted) }

    // A settled figure only gets a note for a finding. Without this, the proof takes a long search.
    invariant every noted, its in sheet.published {
      if by_label.has(noted) and its.is_settled { not findings(sheet, noted, its).is_empty() }
    }

    if not label.period.is_from(start) { continue }
    found = findings(sheet, label, figure)
    if figure.is_settled and found.is_empty() { continue }
    sentences = found.map(finding => sentence(finding, sheet, start))
    by_label[label] =
      ([true_value(label, figure, release.settings.precision)] + sentences).join(" ")
  }

  by_label
}

fn sentence(finding: Finding, sheet: Worksheet, start: Period) -> Text {
  frequency = sheet.frequency.name
  match finding {
    :differs(:dividing(before, after), answer) => {
      levels = "{quote(before, sheet, start)} to {quote(after, sheet, start)}"
      "The published index, {levels}, gives {answer}."
    }
    :differs(:applying(before, rate), answer) => {
      // A group's note is already under the group's name, so its rate needs no "group" before it.
      name = rate.bare_measure_name()
      applied = "{quote(rate, sheet, start)} on {quote(before, sheet, start)}"
      "The published {name}, {applied}, gives {answer}."
    }
    :differs(:compounding(_), answer) => "The published {frequency} rates compound to {answer}."
    :differs(:averaging(_), answer) => "The published {frequency} levels average {answer}."
    :differs(:totaling(_, _), answer) => {
      "The published {frequency} levels, totaled for each year, give {answer}."
    }
    :differs(:rounding, answer) => "It's moved from {answer}, so that the contributions add up."
    :maybe_moved => "It may have been moved, so that the contributions add up."
    :no_rate(level) => {
      "The published index for {level.period} is {quote(level, sheet, start)}, so it gives no rate."
    }
  }
}

// A figure that's left out has no cell to flag it in, so the note has to.
fn quote(label: Label, sheet: Worksheet, start: Period) -> Text {
  figure = sheet.figure(label)
  if label.period.is_from(start) { figure.digits() } else { figure.flagged_digits() }
}

pub proof fn start_changes_no_mark(release: Release, a: Period, b: Period) {
  claim if figures(release) returns all {
    if notes(release, a) returns one {
      if notes(release, b) returns other {
        every label, _ in all {
          if label.period.is_from(a) and label.period.is_from(b) {
            one.has(label) == other.has(label)
          }
        }
      }
    }
  }
}
