// Lays a release out for people to read.
import unicode
import ./breakdown { Breakdown }
import ./figure { Figure }
import ./period { Period }
import ./release { Release }

pub fn text(release: Release) -> Text {
  rates = release.rates
  sections: List<Text> = [
    "Consumer price index, {release.settings.base_year} = 100\n",
    index_table(release),
    averages_table(release),
    contributions_table(release, release.frequency.name, rates.short),
    contributions_table(release, "annual", rates.annual),
  ]

  sections.filter(section => not section.is_empty()).join("\n")
}

fn index_table(release: Release) -> Text {
  var rows = List<List<Text>>()
  for period in release.periods {
    rows.push([
      "{period}",
      cell(release.levels.get(period)),
      cell(release.rates.short.get(period)?.total),
      cell(release.rates.annual.get(period)?.total),
    ])
  }

  header: List<Text> = ["Period", "Index", "{release.frequency.title} rate", "Annual rate"]
  titled_table("Index and rates of change (%)", header, rows)
}

fn averages_table(release: Release) -> Text {
  var rows = List<List<Text>>()
  for year, level in release.levels {
    if year.frequency is not :annual { continue }
    rows.push(["{year}", cell(level), cell(release.rates.of_averages.get(year))])
  }

  titled_table("Annual averages", ["Year", "Index", "Annual rate"], rows)
}

fn contributions_table(release: Release, rate: Str, changes: Map<Period, Breakdown>) -> Text {
  var rows = List<List<Text>>()
  for period, change in changes {
    rows.push(["{period}"] + change.parts.map(part => cell(part)) + [cell(change.total)])
  }

  header = ["Period"] + release.categories + ["Headline"]
  titled_table("Contributions to the {rate} rate (percentage points)", header, rows)
}

fn cell(figure: Figure?) -> Text { figure?.flagged_digits() else "" }

// A table with no rows is left out.
fn titled_table(title: Str, header: List<Text>, rows: [List<Text>]) -> Text {
  if rows.is_empty() { return "" }
  var alignments = List.filled(header.size, unicode.Align.right)
  alignments[0] = :left
  "{title}\n{unicode.format_table([header] + rows, alignments)}"
}
