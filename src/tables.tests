// Reads the printed tables back, as a person would, and compares them with the model.
import ./economy { Economy, draw_settings }
import ./model { Name }

// Finds each cell of one table under the title that it's lined up with.
fn read_table(lines: [Str]) -> List<(Name, Text)> {
  rate = lines[0].strip_prefix("Contributions to the ")?.trim_suffix(" (percentage points)")
  header = lines[1]
  titles = header.split_text("  ").map(title => title.trim()).filter(title => not title.is_empty())

  var cells = List<(Name, Text)>()
  for row in lines[2..] {
    (period, _) = row.cut(' ')
    var start = period.size
    for title in titles[1..] {
      gap = header[start..].find_bytes(title) else panic("the titles are in order")
      end = start + gap + title.size + 1  // A mark hangs past the title.
      cell = Text(row.pad_end(end)[start..end].trim())
      start = end
      if cell.is_empty() { continue }

      name = if rate is some(measure) {
        Name { period, measure, category: if title == "Headline" { "" } else { title } }
      } else {
        Name { period, measure: title.lower_ascii() }
      }

      cells.push((name, cell))
    }
  }

  cells
}

test "each printed figure has the model's digits under the model's name, or is flagged" (
  seed: u32,
) {
  economy = Economy.new(seed)
  settings = draw_settings(seed)
  release = economy.release(settings)
  truths = model.truths(economy, settings)

  var expected_cells = Map<Name, Text>(), expected_notes = ""
  rows = csv.rows(as_csv(release), ',')
  for row in rows[1..] {
    [period, measure, category, digits, settled, note] = row else panic("a row has six cells")
    name = Name { period, measure, category }
    truth = truths.get(name) else panic("the model has no {name}")
    if settled == "yes" {
      expect digits == truth.digits()
      expected_cells[name] = digits + if note.is_empty() { "" } else { "*" }
    } else {
      expect settled == "no" and note.contains("isn't settled") and not release.is_settled()
      expected_cells[name] = "{digits}?"
    }

    if not note.is_empty() {
      expected_notes += "{"{period} {measure}, {category}".trim_suffix(", ")}: {note}\n"
    }
  }

  expect rows.size - 1 == expected_cells.size == truths.size
  expect expected_notes == notes(release).map((label, note) => "{label}: {note}\n").join("")

  text = as_text(release)
  (tables, footer) = text.cut_text("\n* Notes. Every figure is worked out before any rounding.\n")
  cells = tables.split_text("\n\n").list()[1..].flat_map(table => read_table(table.lines()))
  for (name, cell) in cells { expect expected_cells.get(name) == cell }
  expect Map.of_pairs(cells).size == truths.size
  expect (footer else "") == expected_notes
}
