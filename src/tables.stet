// Lays a release out from one of its periods on, as text or as CSV.
import csv
import unicode
import ./doubts { doubts }
import ./figure { Figure }
import ./label { Label, Measure, Subject, figures_from, indexes }
import ./notes { notes }
import ./period { Frequency, Period }
import ./release { Release }

data Column { title: Text, measure: Measure, subject: Subject = :headline }
data Page { figures: Map<Label, Figure>, notes: Map<Label, Text> }

fn Column.new(measure: Measure, frequency: Frequency, subject: Subject = :headline) -> Column {
  title: Text = match measure {
    :index => "Index"
    :short_rate => "{frequency.title} rate"
    :annual_rate => "Annual rate"
  }

  Column { title, measure, subject }
}

pub fn as_text(release: Release, start: Period) -> Text {
  // No figure that's written out, in a table or a note, escapes the search for unsettled ones.
  claim before Figure.digits(figure) {
    if doubts(release, start) returns in_doubt { figure.is_settled or not in_doubt.is_empty() }
  }

  page = Page { figures: figures_from(release, start), notes: notes(release, start) }
  var out = "Consumer price index, {release.settings.base_year} = 100\n"
  for subject, _ in indexes(release) { out += page.levels_and_rates(release, subject) }
  for measure in [Measure.short_rate, :annual_rate] {
    out += page.contributions(release, Column.new(measure, release.frequency))
  }

  if not page.notes.is_empty() {
    out += "\n* Notes. Every figure is worked out before any rounding.\n"
  }

  for label, note in page.notes { out += "{label}: {note}\n" }
  out
}

// One index's table by month or quarter, and then its table by year.
fn Page.levels_and_rates(self, release: Release, subject: Subject) -> Text {
  prefix = if subject is :group(name) { "{name}: " } else { "" }
  level = Column.new(:index, release.frequency, subject)
  short = Column.new(:short_rate, release.frequency, subject)
  annual = Column.new(:annual_rate, release.frequency, subject)
  years = release.headline.levels.keys().filter(period => period.frequency is :annual)

  @grid("{prefix}Index and rates of change (%)", release.periods, [level, short, annual])
    + @grid("{prefix}Annual averages", years, [level, annual])
}

// The headline's table for one rate, and then each group's.
fn Page.contributions(self, release: Release, rate: Column) -> Text {
  categories =
    release.categories.map(name => Column { ..rate, title: name, subject: :category(name) })
  groups = release.grouping.groups.map(group => Column {
    ..rate,
    title: group.name,
    subject: :group_contribution(group.name),
  })

  measure = "{rate.title.lower_ascii()} (percentage points)"
  parts = if groups.is_empty() { categories } else { groups }

  var out = @grid(
    "Contributions to the {measure}",
    release.periods,
    parts + [Column { ..rate, title: "Headline" }],
  )
  for at, group in release.grouping.groups {
    out += @grid(
      "{group.name}: Contributions to the headline {measure}",
      release.periods,
      group.members.map(member => categories[member]) + [Column { ..groups[at], title: "Total" }],
    )
  }

  out
}

// A period with no figures is left out, and so is a table with none.
fn Page.grid(self, title: Str, periods: [Period], columns: [Column]) -> Text {
  var rows = List<List<Text>>()
  for period in periods {
    cells = columns.map(column => @cell(Label {
      period,
      measure: column.measure,
      subject: column.subject,
    }))

    if cells.any(cell => not cell.is_empty()) { rows.push(["{period}"] + cells) }
  }

  if rows.is_empty() { return "" }
  header = ["Period"] + columns.map(column => "{column.title} ")
  alignments = [unicode.Align.left] + List.filled(columns.size, unicode.Align.right)
  lines = unicode.format_table([header] + rows, alignments)
  "\n{title}\n{lines.lines().map(line => line.trim_end()).join("\n")}\n"
}

// A figure with no mark is followed by a space, so that the digits line up.
fn Page.cell(self, label: Label) -> Text {
  claim if @figures.get(label) is some(figure) { figure.is_settled or result.ends_with("?") }

  figure = @figures.get(label) else return ""
  if not figure.is_settled { return figure.flagged_digits() }
  figure.digits() + if @notes.has(label) { "*" } else { " " }
}

// One row for each figure.
pub fn as_csv(release: Release, start: Period) -> Text {
  claim before Figure.digits(figure) {
    if doubts(release, start) returns in_doubt { figure.is_settled or not in_doubt.is_empty() }
  }

  noted = notes(release, start)
  var out = csv.Writer.for_people(',', line_ending: :lf)
  out.write_row(["period", "measure", "category", "value", "settled", "note"])
  for label, figure in figures_from(release, start) {
    out.write_row([
      "{label.period}",
      label.measure_name(),
      label.subject_name(),
      figure.digits(),
      if figure.is_settled { "yes" } else { "no" },
      noted.get(label) else "",
    ])
  }

  out.take_text()
}
