// Reads the CSV from a later period against the full one, as someone who has both would.
import csv
import ./economy { Economy, draw_settings }
import ./model { Name }
import ./reader { Reader }
import ./release { Settings }
import ./tables

data Row { digits: Text, is_settled: Bool, note: Text }

fn read_rows(release: Release, start: Period) -> Map<Name, Row> {
  Map.of(
    csv.rows(tables.as_csv(release, start), ',')[1..],
    cells => (
      Name { period: cells[0], measure: cells[1], category: cells[2] },
      Row { digits: cells[3], is_settled: cells[4] == "yes", note: cells[5] },
    ),
  )
}

// The level that a sentence of a note starts from, going by its words.
fn level_quoted(economy: Economy, name: Name, sentence: Str) -> Name? {
  if not sentence.starts_with("index") and not sentence.contains(" on ") { return none }
  is_annual =
    (if sentence.starts_with("index") { name.measure } else { sentence }).contains("annual rate")
  at = List
    .filled_by(economy.last - economy.first + 1, step => economy.first + step)
    .first_where(period => economy.period_name(period) == name.period)
  period: Text = match at {
    some(end) => economy.period_name(end - if is_annual { economy.per_year } else { 1 })
    none => "{(name.period.to_int() else panic("what isn't a period is a year")) - 1}"
  }

  Name { ..name, period, measure: if name.category == "" { "index" } else { "group index" } }
}

// Returns what became of the edition's unsettled figures.
fn check_from(economy: Economy, settings: Settings, skip: Int) -> Set<Text> {
  release = economy.release(settings)
  skipped = skip % release.periods.size
  printed = model.periods_from(economy, economy.first + skipped)
  full = read_rows(release, release.periods[0])

  var expected = full.filter((name, _) => printed.has(name.period)), quoted = Set<Name>()
  for name, edit row in expected {
    var sentences = row.note.split_text(" The published ").map(sentence => Text(sentence))
    for at, edit sentence in sentences {
      if at == 0 { continue }
      level = level_quoted(economy, name, sentence) else continue
      earlier = full.get(level) else panic("a note quotes a published level")
      if earlier.is_settled or printed.has(level.period) { continue }

      quoted.add(level)
      for (before, after) in [(", ", " to "), (" on ", ", gives"), (" is ", ", so")] {
        sentence =
          sentence.replace("{before}{earlier.digits}{after}", "{before}{earlier.digits}?{after}")
      }

      expect sentence.count("?") == 1
    }

    row.note = sentences.join(" The published ")
  }

  found = read_rows(release, release.periods[skipped])
  expect found == expected and found.keys() == expected.keys()

  // This reader has the true digits, and not the program's guesses.
  reader = Reader.new(economy, model.truths(economy, settings), settings.base_year)
  var used = Set<Name>()
  for name, inputs in reader.inputs {
    if printed.has(name.period) { used.add_all(inputs) }
  }

  in_doubt = doubts(release, release.periods[skipped]).keys().map(label => model.name_of(label))
  if in_doubt.is_empty() {
    for name, row in found {
      needed = reader.remarks.get(name) else ""
      expect row.note.ends_with(needed) and row.note.count("published") == needed.count("published")
    }
  }

  unsettled = full.filter((_, row) => not row.is_settled).keys()
  expect in_doubt == unsettled.filter(name => printed.has(name.period) or used.has(name))
  expect used.has_all(quoted)

  Set.of(unsettled.map(name => {
    if printed.has(name.period) { return Text("printed") }
    if not used.has(name) { return Text("left out") }
    if not name.measure.ends_with("index") { return Text("compounded") }
    level = "{if name.period.size == 4 { "average " } else { "" }}{name.measure}"
    if quoted.has(name) { "quoted {level}" } else { "unquoted {level}" }
  }))
}

test "rows are as in the full release, and in doubt just when a reader would use a guess" (
  seed: u32,
  skip: u8,
) {
  _ = check_from(Economy.grouped(seed), draw_settings(seed), skip)
}

test "a bulletin's rows and doubts are right at a low precision, with every kind of unsettled figure" {
  set_time_limit(120s)
  var seen = Set<Text>()
  for seed in 0..300 {
    settings = Settings { ..draw_settings(u32(seed)), precision: 3 + seed % 5 }
    seen.add_all(check_from(Economy.grouped(u32(seed)), settings, 7 * seed))
  }

  expect seen.keys().sorted() == [
    "compounded",
    "left out",
    "printed",
    "quoted average group index",
    "quoted average index",
    "quoted group index",
    "quoted index",
    "unquoted average group index",
    "unquoted average index",
    "unquoted group index",
    "unquoted index",
  ]
}

// A bulletin goes out despite an earlier guess only if the precision is just short of enough.
test "a bulletin that goes out at the least precision has the notes that the true digits need" (
  seed: u32,
  skip: u8,
) {
  economy = Economy.grouped(seed)
  skipped = economy.last - economy.first - skip % economy.per_year
  for precision in 3..12 {
    settings = Settings { ..draw_settings(seed), precision }
    release = economy.release(settings)
    if doubts(release, release.periods[skipped]).is_empty() {
      _ = check_from(economy, settings, skipped)
      return
    }
  }
}
