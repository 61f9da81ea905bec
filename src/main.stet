// The command line.
import cli
import io
import json
import system
import ./bounds { Precision }
import ./doubts { doubts }
import ./figure { Figure }
import ./grouping { GroupFiles }
import ./input { Invalid, Memberships }
import ./label { Label }
import ./period { Period }
import ./release { Release, Settings }
import ./revision_tables
import ./revisions
import ./tables
import ./true_value { true_value }

// Builds a chained consumer price index, and rounds it for publication. An edition is a folder that
// holds prices.csv, weights.csv and settings.json, and may hold groups.csv and aggregates.csv.
type Command =
  | release(edition: cli.File, ReleaseOptions)                   // print an edition's tables
  | compare(earlier: cli.File, later: cli.File, CompareOptions)  // explain how two editions differ

data ReleaseOptions {
  csv: Bool,              // print CSV, with a row for each figure
  allow_unsettled: Bool,  // release digits that the bounds can't settle, and flag them
  from: cli.AnyText?,     // print only this month or quarter, and those after it
}

data CompareOptions {
  csv: Bool,  // print CSV, with a row for each figure
}

Command is cli.Cli
ReleaseOptions is cli.Cli { from as "--from PERIOD" }
CompareOptions is cli.Cli

// A release has digits that the bounds can't settle.
type Withheld {}

// What `--from` names isn't one of the edition's periods.
type UnknownPeriod { message: Text }

const invalid_input = 1
const wrong_command = 2
const io_failed = 2
const withheld = 3

// No command can get around the check in `publish`.
claim never uses tables.as_text except [publish]
claim never uses tables.as_csv except [publish]

fn load(edition: cli.File) -> Release {
  settings = parse_file(edition, "settings.json", text => {
    json.decode_strict<Settings>(text) catch e { fail Invalid { message: "{e}" } }
  })

  prices = parse_file(edition, "prices.csv", input.read_prices)
  baskets = parse_file(edition, "weights.csv", input.read_weights)
  files = GroupFiles {
    groups: groups_if_any(edition, "groups.csv"),
    aggregates: groups_if_any(edition, "aggregates.csv") else Map(),
  }

  Release.new(prices, baskets, settings, files) catch e {
    fail Invalid { message: "{edition.text()}: {e.message}" }
  }
}

fn groups_if_any(edition: cli.File, name: Str) -> Memberships? {
  parse_file(edition, name, input.read_groups) catch io.Error { reason: :missing, .. } { none }
}

fn parse_file<T: Owned>(edition: cli.File, name: Str, parse: fn(Str) -> T fails Invalid) -> T {
  text = io.read_text("{edition.path()}/{name}")
  parse(text) catch e {
    fail Invalid { message: "{edition.text().trim_suffix("/")}/{name}: {e.message}" }
  }
}

fn first_printed(release: Release, from: cli.AnyText?) -> Period {
  first = release.periods[0]
  text = from?.text() else return first
  if Period.parse(text) is some(period) and release.periods.has(period) { return period }

  last = release.periods[release.periods.size - 1]
  fail UnknownPeriod { message: "--from has to be a period from {first} to {last}, not '{text}'" }
}

fn publish(release: Release, start: Period, options: ReleaseOptions) {
  claim before print(_) { options.allow_unsettled or doubts(release, start).is_empty() }
  claim if options.allow_unsettled or doubts(release, start).is_empty() { print called }
  claim before print(_) {
    any warn_of_losses(warned) returned _ { identical(warned, release) }
  }

  if not options.allow_unsettled {
    in_doubt = doubts(release, start)
    if not in_doubt.is_empty() {
      list_unsettled(in_doubt, start, release.settings.precision)
      fail Withheld {}
    }
  }

  warn_of_losses(release)  // This comes first, since a closed pipe ends the program.
  print(if options.csv { tables.as_csv(release, start) } else { tables.as_text(release, start) })
}

fn warn_of_losses(release: Release) {
  claim io.print_error.calls.size == release.losses.size

  for category, loss in release.losses { io.print_error(loss.warning(category)) }
}

fn list_unsettled(in_doubt: Map<Label, Figure>, start: Period, precision: Precision) {
  claim if succeeds { io.print_error.calls.size == in_doubt.size }

  for label, figure in in_doubt {
    reason = if label.period.is_from(start) {
      ""
    } else {
      " A reader's sum for a later figure uses it."
    }

    io.print_error("{label}: {true_value(label, figure, precision)}{reason}")
  }
}

fn compare(earlier: Release, later: Release, options: CompareOptions) {
  comparison = revisions.compare(earlier, later)
  if revision_tables.warning(comparison) is some(warning) { io.print_error(warning) }
  print(
    if options.csv {
      revision_tables.as_csv(comparison)
    } else {
      revision_tables.as_text(comparison)
    }
  )
}

fn run(command: Command) {
  match command {
    :release(edition, options) => {
      release = load(edition)
      publish(release, first_printed(release, options.from), options)
    }
    :compare(earlier, later, options) => compare(load(earlier), load(later), options)
  }
}

fn print(text: Str) { io.with_stdout(add => add(text)) }

fn report(exit_code: u8, message: Str) -> u8 {
  io.report(exit_code, "cpi: {system.unquoted_line(message)}")
}

fn main() -> u8 {
  command = cli.read<Command>("cpi") catch e { return cli.report(e) }
  run(command) catch e {
    return match e {
      Invalid(problem) => report(invalid_input, problem.message)
      UnknownPeriod(problem) => report(wrong_command, problem.message)
      Withheld(_) => report(
        withheld,
        "nothing was released. Raise the precision in settings.json, or if a tie remains, pass --allow-unsettled",
      )
      io.Error(problem) => report(io_failed, "{problem.unquoted()}")
    }
  }

  0
}
