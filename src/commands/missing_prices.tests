// Imputing a missing price, and warning when half of a category's are lost.
import server/scenarios { CommandResult, run_command }
import ../economy { Economy, draw_settings }
import ../main { printout, with_tool }
import ../model
import ./editions { write_economy, write_edition, write_may }

test "a price catches up when it returns" with scenarios {
  with_tool(() => {
    write_edition("may", ["Drinks tea 2 1 - 2", "Drinks coffee 3 3 3 3"], weights: [
      "2024-Q1 Drinks=1",
    ])
    expect run_command("release may") == CommandResult { stdout: printout("price_catches_up.txt") }
  })
}

test "a gap may cross a change of weights" with scenarios {
  with_tool(() => {
    write_edition(
      "may",
      [
        "Food bread 2 2 2 2.2 2.42 2.42",
        "Food berries 4 4.3 3 - - 4.7",
        "Housing rent 800 807 811 823 829 840",
      ],
      weights: ["2024-Q1 Food=3 Housing=7", "2025-Q1 Food=4 Housing=7"],
    )
    expect run_command("release may") == CommandResult { stdout: printout("gap_across_a_link.txt") }
  })
}

test "a category starts afresh after a weight of zero" with scenarios {
  with_tool(() => {
    write_edition(
      "may",
      [
        "Food bread 2.03 2.11 2.17 2.23 2.29 2.39",
        "Drinks tea 3 3.1 3.1 3.2 3.3 3.4",
        "Drinks wine 7 7.3 7.4 - 9.1 9.7",
      ],
      weights: ["2024-Q1 Food=2 Drinks=1", "2024-Q3 Food=1 Drinks=0", "2025-Q1 Food=2 Drinks=1"],
    )
    expect run_command("release may") == CommandResult { stdout: printout("fresh_start.txt") }
  })
}

test "a late price revises its own period, and not the level after it" with scenarios {
  with_tool(() => {
    write_edition("may", ["Drinks tea 2 2 2 2 - 2.6", "Drinks coffee 3 3 3 3 3.3 3.3"], weights: [
      "2024-Q1 Drinks=1",
    ])
    write_edition(
      "june",
      ["Drinks tea 2 2 2 2 2.5 2.6", "Drinks coffee 3 3 3 3 3.3 3.3"],
      weights: ["2024-Q1 Drinks=1"],
    )
    expect run_command("compare may june") == CommandResult {
      stdout: """
        Figures by cause
         7  revision
        14  unchanged

        Difference = revision + base year + rounding
        Period   Measure                 Category  Earlier  Later  Difference  Revision  Base year  Rounding  Cause
        2025-Q1  index                               110.0  117.3      7.3000    7.2604     0.0000    0.0396  revision
        2025-Q1  quarterly rate                       10.0   17.3      7.3000    7.2604     0.0000    0.0396  revision
        2025-Q1  quarterly contribution  Drinks       10.0   17.3      7.3000    7.2604     0.0000    0.0396  revision
        2025-Q1  annual rate                          10.0   17.3      7.3000    7.2604     0.0000    0.0396  revision
        2025-Q1  annual contribution     Drinks       10.0   17.3      7.3000    7.2604     0.0000    0.0396  revision
        2025-Q2  quarterly rate                        8.7    2.0     -6.7000   -6.7311     0.0000    0.0311  revision
        2025-Q2  quarterly contribution  Drinks        8.7    2.0     -6.7000   -6.7311     0.0000    0.0311  revision

        """,
    }
  })
}

test "a release warns that half of a category's prices are lost, and goes out" with scenarios {
  with_tool(() => {
    write_may(last_fare: "2.20")
    expect run_command("release e --csv --from 2025-Q1").stderr == ""

    write_may(last_fare: "-")
    expect run_command("release e --csv --from 2025-Q1") == CommandResult {
      stdout: printout("lost_prices.csv"),
      stderr: "2025-Q1: Transport has no price for 1 of the 2 items priced in 2024-Q4\n",
    }

    expect run_command("compare e e").stderr == ""
  })
}

test "one price in sixty doesn't move its category in silence" with scenarios {
  (lost, warning) = each(
    (29, ""),
    (30, "2024-Q4: Food has no price for 30 of the 60 items priced in 2024-Q3\n"),
    (59, "2024-Q4: Food has no price for 59 of the 60 items priced in 2024-Q3\n"),
  )

  with_tool(() => {
    prices = List.filled_by(60, item => "Food {item} 2 2 2 {if item < lost { "-" } else { "3" }}")
    write_edition("e", prices, weights: ["2024-Q1 Food=1"])
    found = run_command("release e")
    expect found.exit_code == 0 and found.stderr == warning
  })
}

test "with any options, each category that lost half its prices is named if a release goes out"
    with scenarios {
  set_time_limit(120s)
  var seen = Set<Text>()
  with_tool(
    () => for seed in 0..80 {
      economy = Economy.grouped(u32(seed))
      write_economy("e{seed}", economy, draw_settings(u32(seed)))
      var command = "release e{seed}"
      if seed % 2 == 0 { command += " --csv" }
      if seed % 3 == 0 { command += " --allow-unsettled" }
      if seed % 5 < 2 {
        command += " --from {economy.period_name(economy.last - seed % 7)}"
      }

      found = run_command(command)
      expected = model.losses(economy)
      if found.exit_code == 0 {
        expect found.stderr.lines().map(line => Text(line)).sorted() == expected.sorted()
        seen.add(["none", "one", "several"][min(expected.size, 2)])
      } else {
        expect found.exit_code == 3 and not found.stderr.contains("has no price")
        if not expected.is_empty() { seen.add("withheld") }
      }
    }
  )

  expect seen.keys().sorted() == ["none", "one", "several", "withheld"]
}
