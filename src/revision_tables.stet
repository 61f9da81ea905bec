// Lays out a comparison of two editions, as text or as CSV, and words its warning.
import csv
import unicode { Align }
import ./figure { Figure }
import ./label { Label }
import ./revisions { Cause, Comparison }

const header: List<Text> = [
  "Period", "Measure", "Category", "Earlier", "Later", "Difference", "Revision", "Base year",
  "Rounding", "Cause",
]

// Only the figures that a reader would see change or vanish are listed. The rest are counted.
pub fn as_text(comparison: Comparison) -> Text {
  // An unsettled figure is never written without its flag.
  claim before Figure.digits(figure) { figure.is_settled }

  var counts = List<List<Text>>()
  for cause in Cause.all {
    count = comparison.differences.count((_, difference) => difference.cause == cause)
    if count > 0 { counts.push(["{count}", cause.title]) }
  }

  var out = "Figures by cause\n{unicode.format_table(counts, [:right, :left])}"
  listed = rows(comparison, leave_out: [:hidden_revision, :added, :unchanged])
  if not listed.is_empty() {
    alignments = List.filled(3, Align.left) + List.filled(6, Align.right)
    out += "\nDifference = revision + base year + rounding\n"
    out += unicode.format_table([header] + listed, alignments)
  }

  if comparison.matches.get(:headline)?.period is some(period) {
    out += "\nThe base years differ, so revisions are measured with the levels matched in {period}.\n"
  }

  out
}

// One row for each figure of either edition.
pub fn as_csv(comparison: Comparison) -> Text {
  claim before Figure.digits(figure) { figure.is_settled }

  var out = csv.Writer.for_people(',', line_ending: :lf)
  out.write_row(header.map(title => title.lower_ascii()))
  for row in rows(comparison, leave_out: []) { out.write_row(row) }
  out.take_text()
}

// Of several levels that were matched for want of a shared base year, this names the first.
pub fn warning(comparison: Comparison) -> Text? {
  for subject, found in comparison.matches {
    if not found.is_fallback { continue }
    level = Label { period: found.period, measure: :index, subject }
    return "{level}: The levels are matched in this period, since neither base year has a level in both "
      + "editions. A correction in it would show as a new base year there, and as a revision of the "
      + "other levels."
  }

  none
}

fn rows(comparison: Comparison, leave_out: [Cause]) -> List<List<Text>> {
  var listed = List<List<Text>>()
  for label, difference in comparison.differences {
    if leave_out.has(difference.cause) { continue }
    var row: List<Text> = [
      "{label.period}",
      label.measure_name(),
      label.subject_name(),
      difference.earlier?.flagged_digits() else "",
      difference.later?.flagged_digits() else "",
    ]

    if difference.parts is some(split) {
      row.push(split.total.flagged_digits())
      for part in split.parts { row.push(part.flagged_digits()) }
    }

    row.grow_to(header.size - 1, "")
    row.push(difference.cause.title)
    listed.push(row)
  }

  listed
}
