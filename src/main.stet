// The command line. An edition is a folder that holds prices.csv, weights.csv and settings.json.
import cli
import io
import json
import system
import ./input { Invalid }
import ./release { Release, Settings }
import ./tables

// Builds a chained consumer price index, and rounds it for publication. An edition is a folder that
// holds prices.csv, weights.csv and settings.json.
type Command =
  | release(edition: cli.File)  // print an edition's tables

Command is cli.Cli

const invalid_input = 1
const io_failed = 2

fn load(edition: cli.File) -> Release {
  settings = parse_file(edition, "settings.json", text => {
    json.decode_strict<Settings>(text) catch e { fail Invalid { message: "{e}" } }
  })

  prices = parse_file(edition, "prices.csv", input.read_prices)
  baskets = parse_file(edition, "weights.csv", input.read_weights)
  Release.new(prices, baskets, settings) catch e {
    fail Invalid { message: "{edition.text()}: {e.message}" }
  }
}

fn parse_file<T: Owned>(edition: cli.File, name: Str, parse: fn(Str) -> T fails Invalid) -> T {
  text = io.read_text("{edition.path()}/{name}")
  parse(text) catch e {
    fail Invalid { message: "{edition.text().trim_suffix("/")}/{name}: {e.message}" }
  }
}

fn run(command: Command) {
  match command {
    :release(edition) => print(tables.text(load(edition)))
  }
}

fn print(text: Str) { io.with_stdout(add => add(text)) }

fn report(exit_code: u8, message: Str) -> u8 {
  io.report(exit_code, "cpi: {system.unquoted_line(message)}")
}

fn main() -> u8 {
  command = cli.read<Command>("cpi") catch e { return cli.report(e) }
  run(command) catch e {
    return match e {
      Invalid(problem) => report(invalid_input, problem.message)
      io.Error(problem) => report(io_failed, "{problem.unquoted()}")
    }
  }

  0
}
