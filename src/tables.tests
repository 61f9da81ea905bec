// Reads the printed tables back, as a person would, and compares them with the model.
import big { Integer }
import ./economy { Economy, draw_settings }
import ./model { Name }
import ./release { Settings }

// Works out whose figure a cell is, from its table's heading and its column's title.
fn name_of_cell(heading: Str, title: Str, period: Str, has_groups: Bool) -> Name {
  (start, rest) = heading.cut_text(": ")
  group = if rest is none { "" } else { start }
  rate = (rest else start).strip_prefix("Contributions to the ") else {
    own = Name { period, measure: title.lower_ascii() }
    return if group == "" { own } else { own.in_group(group) }
  }

  measure = rate.trim_prefix("headline ").trim_suffix(" (percentage points)")
  contribution = Name { period, measure }.as_contribution()
  match title {
    "Headline" => Name { period, measure }
    "Total" => contribution.in_group(group)
    _ if has_groups and group == "" => contribution.in_group(title)
    else => Name { ..contribution, category: title }
  }
}

// Finds each cell of one table under the title that it's lined up with.
fn read_table(lines: [Str], has_groups: Bool) -> List<(Name, Text)> {
  header = lines[1]
  titles = header.split_text("  ").map(title => title.trim()).filter(title => not title.is_empty())

  var cells = List<(Name, Text)>()
  for row in lines[2..] {
    (period, _) = row.cut(' ')
    var start = period.size
    for title in titles[1..] {
      gap = header[start..].find_bytes(title) else panic("the titles are in order")
      end = start + gap + title.size + 1  // A mark hangs past the title.
      cell = Text(row.pad_end(end)[start..end].trim())
      start = end
      if not cell.is_empty() {
        cells.push((name_of_cell(lines[0], title, period, has_groups), cell))
      }
    }
  }

  cells
}

test "each printed figure has the model's digits under the model's name, or is flagged" (
  seed: u32,
) {
  check_tables(Economy.new(seed), draw_settings(seed))
}

test "with groups, each printed figure has the model's digits and name, or is flagged" (seed: u32) {
  check_tables(Economy.grouped(seed), draw_settings(seed))
}

test "a bulletin prints just the model's figures from its period on, with their digits or a flag" (
  seed: u32,
  skip: u8,
) {
  economy = if seed % 2 == 0 { Economy.new(seed) } else { Economy.grouped(seed) }
  check_tables(economy, draw_settings(seed), skip % (economy.last - economy.first + 1))
}

// Adds up each row of a table of contributions, as it's printed.
fn check_rows_add_up(lines: [Str]) {
  for row in lines[2..] {
    units = row.words().list()[1..].map(cell => {
      Integer.parse_decimal(cell.trim_chars(ascii_set("*?")).replace(".", ""))
        else panic("{cell} is a number")
    })

    var rest = copy units[units.size - 1]
    for part in units[..units.size - 1] { rest = rest.sub(part) }
    expect rest.is_zero()
  }
}

fn check_tables(economy: Economy, settings: Settings, skipped: Int = 0) {
  release = economy.release(settings)
  start = release.periods[skipped]
  printed = model.periods_from(economy, economy.first + skipped)
  truths = model.truths(economy, settings).filter((name, _) => printed.has(name.period))

  var expected_cells = Map<Name, Text>(), expected_notes = ""
  rows = csv.rows(as_csv(release, start), ',')
  for row in rows[1..] {
    [period, measure, category, digits, settled, note] = row else panic("a row has six cells")
    name = Name { period, measure, category }
    truth = truths.get(name) else panic("the model has no {name}")
    if settled == "yes" {
      expect digits == truth.digits()
      expected_cells[name] = digits + if note.is_empty() { "" } else { "*" }
    } else {
      expect settled == "no" and note.contains("isn't settled") and not release.is_settled()
      expected_cells[name] = "{digits}?"
    }

    if not note.is_empty() {
      expected_notes += "{"{period} {measure}, {category}".trim_suffix(", ")}: {note}\n"
    }
  }

  expect rows.size - 1 == expected_cells.size == truths.size
  expect expected_notes == notes(release, start).map((label, note) => "{label}: {note}\n").join("")

  text = as_text(release, start)
  (tables, footer) = text.cut_text("\n* Notes. Every figure is worked out before any rounding.\n")
  grids = tables.split_text("\n\n").list()[1..].map(table => table.lines())
  for lines in grids {
    if lines[0].contains("Contributions") { check_rows_add_up(lines) }
  }

  cells = grids.flat_map(lines => read_table(lines, not economy.groups.is_empty()))
  for (name, cell) in cells { expect expected_cells.get(name) == cell }
  expect Map.of_pairs(cells).size == truths.size
  expect (footer else "") == expected_notes
}
