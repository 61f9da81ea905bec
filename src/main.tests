// These tests run the real main on a simulated machine.
import csv
import server/scenarios { CommandResult, run_command, write_file }
import ./commands/editions {
  based_on, housing_and_food, on_a_tie, rising, write_economy, write_edition, write_four_categories,
  write_may,
}
import ./economy { Economy, draw_editions, draw_settings }
import ./helpers { groups_csv }
import ./model

pub fn with_tool(scene: fn()) { scenarios.run(main, autostart: false, scene) }

const printouts = embed "commands/printouts/"

// What a command should print, where that's too long to write out in its test.
pub fn printout(file: Str) -> Text {
  (_, bytes) =
    printouts.first_where(((name, _)) => name == file) else panic("there's no printout {file}")
  bytes.utf8() else panic("a printout is text")
}

pub fn refusal(exit_code: u8, message: Str) -> CommandResult {
  CommandResult { exit_code, stderr: "cpi: {message}\n" }
}

test "compares two editions" with scenarios {
  with_tool(() => {
    write_edition("may", ["Food tea 1 1 1 1 1.02", "Rent flat 1 1 1 1 1"])
    write_edition("june", ["Food tea 1 1 1 1 1.024 1", "Rent flat 1 1 1 1 1.0002 1"])
    expect run_command("compare may june") == CommandResult {
      stdout: """
        Figures by cause
         5  revision
         2  revision hidden by rounding
         7  added
        14  unchanged

        Difference = revision + base year + rounding
        Period   Measure                 Category  Earlier  Later  Difference  Revision  Base year  Rounding  Cause
        2025-Q1  index                               101.0  101.2      0.2000    0.2100     0.0000   -0.0100  revision
        2025-Q1  quarterly rate                        1.0    1.2      0.2000    0.2100     0.0000   -0.0100  revision
        2025-Q1  quarterly contribution  Food          1.0    1.2      0.2000    0.2000     0.0000    0.0000  revision
        2025-Q1  annual rate                           1.0    1.2      0.2000    0.2100     0.0000   -0.0100  revision
        2025-Q1  annual contribution     Food          1.0    1.2      0.2000    0.2000     0.0000    0.0000  revision

        """,
    }

    rows = csv.rows(run_command("compare may june --csv").stdout, ',').map(cells => cells.join("|"))
    expect rows.size == 1 + 28
    expect rows.has(
      "2025-Q1|annual contribution|Rent|0.0|0.0|0.0000|0.0100|0.0000|-0.0100|revision hidden by rounding"
    )
    expect rows.has("2025-Q2|index|||100.0|||||added")
  })
}

// Matched in 2025, whose average goes from 125 to 100, the later levels are 122.5, 125, 125 and
// 127.5.
test "prints a comparison across a new base year, with the old one withdrawn" with scenarios {
  with_tool(() => {
    write_edition("may", ["Food tea 4 4 4 4 5 5 5 5", "Rent flat 4 4 4 4 5 5 5 5"])
    write_edition(
      "june",
      ["Food tea 4.9 5 5 5.1"],
      based_on(2025),
      ["2025-Q1 Food=1"],
      first: "2025-Q1",
    )

    text = run_command("compare may june").stdout
    rows = text.lines().map(line => line.words().list().join(" "))
    expect rows.has("2024-Q4 index 100.0 withdrawn")
    expect rows.has(
      "2025-Q1 index 125.0 98.0 -27.0000 -2.5000 -24.5000 0.0000 revision and new base year"
    )
    expect rows.has("2025-Q2 index 125.0 100.0 -25.0000 0.0000 -25.0000 0.0000 new base year")
    expect text.ends_with("revisions are measured with the levels matched in 2025.\n")
  })
}

test "each group's levels are matched across a new base year" with scenarios {
  prices: List<Text> = [
    "Bread loaf 1.40 1.43 1.47 1.46 1.52 1.59 1.63 1.68",
    "Rent flat 800 807 811 823 829 833 838 846",
  ]

  with_tool(() => {
    for (folder, year) in [("a", 2024), ("b", 2025)] {
      write_edition(folder, prices, based_on(year), ["2024-Q1 Bread=3 Rent=7"])
      write_file("{folder}/groups.csv", groups_csv(["Food Bread", "Housing Rent"]))
    }

    expect run_command("compare a b") == CommandResult {
      stdout: """
        Figures by cause
        30  new base year
        80  unchanged

        Difference = revision + base year + rounding
        Period   Measure      Category  Earlier  Later  Difference  Revision  Base year  Rounding  Cause
        2024-Q1  index                     98.3   92.9     -5.4000    0.0000    -5.3278   -0.0722  new base year
        2024-Q1  group index  Food         97.2   87.2    -10.0000    0.0000    -9.9948   -0.0052  new base year
        2024-Q1  group index  Housing      98.7   95.6     -3.1000    0.0000    -3.0984   -0.0016  new base year
        2024-Q2  index                     99.5   94.1     -5.4000    0.0000    -5.3947   -0.0053  new base year
        2024-Q2  group index  Food         99.3   89.1    -10.2000    0.0000   -10.2090    0.0090  new base year
        2024-Q2  group index  Housing      99.6   96.5     -3.1000    0.0000    -3.1255    0.0255  new base year
        2024-Q3  index                    100.7   95.2     -5.5000    0.0000    -5.4590   -0.0410  new base year
        2024-Q3  group index  Food        102.1   91.6    -10.5000    0.0000   -10.4945   -0.0055  new base year
        2024-Q3  group index  Housing     100.1   97.0     -3.1000    0.0000    -3.1410    0.0410  new base year
        2024-Q4  index                    101.5   96.0     -5.5000    0.0000    -5.5036    0.0036  new base year
        2024-Q4  group index  Food        101.4   91.0    -10.4000    0.0000   -10.4232    0.0232  new base year
        2024-Q4  group index  Housing     101.6   98.4     -3.2000    0.0000    -3.1875   -0.0125  new base year
        2025-Q1  index                    103.3   97.7     -5.6000    0.0000    -5.6000    0.0000  new base year
        2025-Q1  group index  Food        105.6   94.7    -10.9000    0.0000   -10.8515   -0.0485  new base year
        2025-Q1  group index  Housing     102.3   99.1     -3.2000    0.0000    -3.2107    0.0107  new base year
        2025-Q2  index                    105.1   99.4     -5.7000    0.0000    -5.6986   -0.0014  new base year
        2025-Q2  group index  Food        110.4   99.1    -11.3000    0.0000   -11.3512    0.0512  new base year
        2025-Q2  group index  Housing     102.8   99.6     -3.2000    0.0000    -3.2262    0.0262  new base year
        2025-Q3  index                    106.4  100.6     -5.8000    0.0000    -5.7676   -0.0324  new base year
        2025-Q3  group index  Food        113.2  101.6    -11.6000    0.0000   -11.6368    0.0368  new base year
        2025-Q3  group index  Housing     103.4  100.2     -3.2000    0.0000    -3.2456    0.0456  new base year
        2025-Q4  index                    108.1  102.3     -5.8000    0.0000    -5.8620    0.0620  new base year
        2025-Q4  group index  Food        116.7  104.7    -12.0000    0.0000   -11.9938   -0.0062  new base year
        2025-Q4  group index  Housing     104.4  101.1     -3.3000    0.0000    -3.2765   -0.0235  new base year
        2024     index                    100.0   94.6     -5.4000    0.0000    -5.4213    0.0213  new base year
        2024     group index  Food        100.0   89.7    -10.3000    0.0000   -10.2804   -0.0196  new base year
        2024     group index  Housing     100.0   96.9     -3.1000    0.0000    -3.1381    0.0381  new base year
        2025     index                    105.7  100.0     -5.7000    0.0000    -5.7320    0.0320  new base year
        2025     group index  Food        111.5  100.0    -11.5000    0.0000   -11.4583   -0.0417  new base year
        2025     group index  Housing     103.2  100.0     -3.2000    0.0000    -3.2397    0.0397  new base year

        The base years differ, so revisions are measured with the levels matched in 2024.

        """,
    }
  })
}

test "digits that change when categories are grouped are put down to rounding" with scenarios {
  with_tool(() => {
    write_four_categories("a")
    write_four_categories("b")
    write_file("b/groups.csv", groups_csv(housing_and_food))
    expect run_command("compare a b") == CommandResult {
      stdout: """
        Figures by cause
         2  rounding
        32  added
        29  unchanged

        Difference = revision + base year + rounding
        Period   Measure                 Category  Earlier  Later  Difference  Revision  Base year  Rounding  Cause
        2024-Q4  quarterly contribution  Rent          0.8    0.7     -0.1000    0.0000     0.0000   -0.1000  rounding
        2024-Q4  quarterly contribution  Fruit        -0.5   -0.4      0.1000    0.0000     0.0000    0.1000  rounding

        """,
    }
  })
}

fn matching_warning(level: Str) -> Text {
  "{level}: The levels are matched in this period, since neither base year has a level in both "
    + "editions. A correction in it would show as a new base year there, and as a revision of the "
    + "other levels.\n"
}

test "a comparison warns when it takes the first shared period to be uncorrected" with scenarios {
  with_tool(() => {
    for (folder, first, price, base_year) in [
      ("a", "2023-Q1", 100, 2023),
      ("b", "2024-Q1", 110, 2025),
    ] {
      prices: List<Text> = ["Food bread {price} {"100 ".repeat(7)}"]
      write_edition(folder, prices, based_on(base_year), ["{first} Food=1"], first)
    }

    expect run_command("compare a b") == CommandResult {
      stdout: """
        Figures by cause
         2  revision
         4  revision and new base year
         1  new base year
        22  withdrawn
        22  added
         4  unchanged

        Difference = revision + base year + rounding
        Period   Measure                 Category  Earlier  Later  Difference  Revision  Base year  Rounding  Cause
        2023-Q1  index                               100.0                                                    withdrawn
        2023-Q2  index                               100.0                                                    withdrawn
        2023-Q2  quarterly rate                        0.0                                                    withdrawn
        2023-Q2  quarterly contribution  Food          0.0                                                    withdrawn
        2023-Q3  index                               100.0                                                    withdrawn
        2023-Q3  quarterly rate                        0.0                                                    withdrawn
        2023-Q3  quarterly contribution  Food          0.0                                                    withdrawn
        2023-Q4  index                               100.0                                                    withdrawn
        2023-Q4  quarterly rate                        0.0                                                    withdrawn
        2023-Q4  quarterly contribution  Food          0.0                                                    withdrawn
        2024-Q1  index                               100.0  110.0     10.0000    0.0000    10.0000    0.0000  new base year
        2024-Q1  quarterly rate                        0.0                                                    withdrawn
        2024-Q1  quarterly contribution  Food          0.0                                                    withdrawn
        2024-Q1  annual rate                           0.0                                                    withdrawn
        2024-Q1  annual contribution     Food          0.0                                                    withdrawn
        2024-Q2  index                               100.0  100.0      0.0000   -9.0909     9.0909    0.0000  revision and new base year
        2024-Q2  quarterly rate                        0.0   -9.1     -9.1000   -9.0909     0.0000   -0.0091  revision
        2024-Q2  quarterly contribution  Food          0.0   -9.1     -9.1000   -9.0909     0.0000   -0.0091  revision
        2024-Q2  annual rate                           0.0                                                    withdrawn
        2024-Q2  annual contribution     Food          0.0                                                    withdrawn
        2024-Q3  index                               100.0  100.0      0.0000   -9.0909     9.0909    0.0000  revision and new base year
        2024-Q3  annual rate                           0.0                                                    withdrawn
        2024-Q3  annual contribution     Food          0.0                                                    withdrawn
        2024-Q4  index                               100.0  100.0      0.0000   -9.0909     9.0909    0.0000  revision and new base year
        2024-Q4  annual rate                           0.0                                                    withdrawn
        2024-Q4  annual contribution     Food          0.0                                                    withdrawn
        2023     index                               100.0                                                    withdrawn
        2024     index                               100.0  102.5      2.5000   -6.8182     9.3182    0.0000  revision and new base year
        2024     annual rate                           0.0                                                    withdrawn

        The base years differ, so revisions are measured with the levels matched in 2024-Q1.

        """,
      stderr: matching_warning("2024-Q1 index"),
    }

    expect run_command("compare a b --csv").stderr == matching_warning("2024-Q1 index")
  })
}

// The headline is matched in 2024. Fuel's levels end in 2025-Q3 in a, and start in 2024-Q3 in b.
test "it warns too if only a group is matched there" with scenarios {
  prices: List<Text> = ["Rent flat {"1 ".repeat(12)}", "Coal sack 1 2 3 4 5 6 7 8 9 10 11 12"]
  with_tool(() => {
    for (folder, gap, after, base_year) in [
      ("a", "2025-Q4", "2026-Q1", 2024),
      ("b", "2024-Q3", "2024-Q4", 2026),
    ] {
      write_edition(folder, prices, based_on(base_year), [
        "2024-Q1 Rent=1 Coal=1",
        "{gap} Rent=1 Coal=0",
        "{after} Rent=1 Coal=1",
      ])
      write_file("{folder}/aggregates.csv", groups_csv(["Fuel Coal", "Heating Coal"]))
    }

    found = run_command("compare a b")
    expect found.exit_code == 0 and found.stdout.ends_with("the levels matched in 2024.\n")
    expect found.stderr == matching_warning("2024-Q3 group index, Fuel")
  })
}

test "a comparison warns once just when it has to take a period's level on trust" with scenarios {
  set_time_limit(120s)
  var seen = Set<Text>()
  with_tool(
    () => for seed in 0..60 {
      first = Settings { base_year: if seed % 5 == 0 { 2021 } else { 2020 } }
      second = Settings { base_year: if seed % 7 == 0 { 2020 } else { 2021 } }
      var (earlier, later) = draw_editions(u32(seed), first.base_year, second.base_year)
      earlier.draw_groups(u32(seed))
      later.draw_groups(if seed % 3 == 0 { u32(seed) } else { ~u32(seed) })
      write_economy("a{seed}", earlier, first)
      write_economy("b{seed}", later, second)

      spots = model.blind_spots(model.truths(earlier, first), model.truths(later, second), [
        first.base_year,
        second.base_year,
      ])
      found = run_command("compare a{seed} b{seed}{if seed % 2 == 0 { " --csv" } else { "" }}")
      expect found.exit_code == 0
      if spots.is_empty() {
        expect found.stderr == ""
        seen.add("none")
      } else {
        expect spots.any(
          name => found.stderr
            == matching_warning("{name.period} {name.measure}, {name.category}".trim_suffix(", "))
        )
        seen.add(if spots[0].category == "" { "the headline" } else { "groups alone" })
        if spots.size > 1 { seen.add("several") }
      }
    }
  )

  expect seen.keys().sorted() == ["groups alone", "none", "several", "the headline"]
}
