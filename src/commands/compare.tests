// What `compare` prints, and when it warns.
import csv
import server/scenarios { CommandResult, run_command, write_file }
import ../economy { draw_editions }
import ../helpers { groups_csv }
import ../main { printout, refusal, with_tool }
import ../model
import ../release { Settings }
import ./editions {
  based_on, housing_and_food, write_economy, write_edition, write_four_categories,
}

test "compares two editions" with scenarios {
  with_tool(() => {
    write_edition("may", ["Food tea 1 1 1 1 1.02", "Rent flat 1 1 1 1 1"])
    write_edition("june", ["Food tea 1 1 1 1 1.024 1", "Rent flat 1 1 1 1 1.0002 1"])
    expect run_command("compare may june") == CommandResult {
      stdout: """
        Figures by cause
         5  revision
         2  revision hidden by rounding
         7  added
        14  unchanged

        Difference = revision + base year + rounding
        Period   Measure                 Category  Earlier  Later  Difference  Revision  Base year  Rounding  Cause
        2025-Q1  index                               101.0  101.2      0.2000    0.2100     0.0000   -0.0100  revision
        2025-Q1  quarterly rate                        1.0    1.2      0.2000    0.2100     0.0000   -0.0100  revision
        2025-Q1  quarterly contribution  Food          1.0    1.2      0.2000    0.2000     0.0000    0.0000  revision
        2025-Q1  annual rate                           1.0    1.2      0.2000    0.2100     0.0000   -0.0100  revision
        2025-Q1  annual contribution     Food          1.0    1.2      0.2000    0.2000     0.0000    0.0000  revision

        """,
    }

    rows = csv.rows(run_command("compare may june --csv").stdout, ',').map(cells => cells.join("|"))
    expect rows.size == 1 + 28
    expect rows.has(
      "2025-Q1|annual contribution|Rent|0.0|0.0|0.0000|0.0100|0.0000|-0.0100|revision hidden by rounding"
    )
    expect rows.has("2025-Q2|index|||100.0|||||added")
  })
}

test "a comparison's CSV has a row for each figure of either edition" with scenarios {
  weights: List<Text> = ["2024-Q1 Food=3 Rent=7"]
  with_tool(() => {
    write_edition(
      "a",
      ["Food bread 2.03 2.11 2.17 2.23 2.262", "Rent flat 800 807 811 823 829"],
      weights: weights,
    )
    write_edition(
      "b",
      ["Food bread 2.03 2.11 2.17 2.23 2.263 2.33", "Rent flat 800 807 811 823 829 840"],
      weights: weights,
    )
    expect run_command("compare a b --csv") == CommandResult { stdout: printout("comparison.csv") }
  })
}

test "editions with no period in common are refused" with scenarios {
  prices: List<Text> = ["Food bread 2.03 2.11 2.17 2.23"]
  with_tool(() => {
    write_edition("a", prices, based_on(2023), ["2023-Q1 Food=1"], first: "2023-Q1")
    write_edition("b", prices, based_on(2024), ["2024-Q1 Food=1"])
    expect run_command("compare a b") == refusal(1, "the editions have no period in common")
  })
}

test "digits that change when categories are grouped are put down to rounding" with scenarios {
  with_tool(() => {
    write_four_categories("a")
    write_four_categories("b")
    write_file("b/groups.csv", groups_csv(housing_and_food))
    expect run_command("compare a b") == CommandResult {
      stdout: """
        Figures by cause
         2  rounding
        32  added
        29  unchanged

        Difference = revision + base year + rounding
        Period   Measure                 Category  Earlier  Later  Difference  Revision  Base year  Rounding  Cause
        2024-Q4  quarterly contribution  Rent          0.8    0.7     -0.1000    0.0000     0.0000   -0.1000  rounding
        2024-Q4  quarterly contribution  Fruit        -0.5   -0.4      0.1000    0.0000     0.0000    0.1000  rounding

        """,
    }
  })
}

// Matched in 2025, whose average goes from 125 to 100, the later levels are 122.5, 125, 125 and
// 127.5.
test "prints a comparison across a new base year, with the old one withdrawn" with scenarios {
  with_tool(() => {
    write_edition("may", ["Food tea 4 4 4 4 5 5 5 5", "Rent flat 4 4 4 4 5 5 5 5"])
    write_edition(
      "june",
      ["Food tea 4.9 5 5 5.1"],
      based_on(2025),
      ["2025-Q1 Food=1"],
      first: "2025-Q1",
    )

    text = run_command("compare may june").stdout
    rows = text.lines().map(line => line.words().list().join(" "))
    expect rows.has("2024-Q4 index 100.0 withdrawn")
    expect rows.has(
      "2025-Q1 index 125.0 98.0 -27.0000 -2.5000 -24.5000 0.0000 revision and new base year"
    )
    expect rows.has("2025-Q2 index 125.0 100.0 -25.0000 0.0000 -25.0000 0.0000 new base year")
    expect text.ends_with("revisions are measured with the levels matched in 2025.\n")
  })
}

test "each group's levels are matched across a new base year" with scenarios {
  prices: List<Text> = [
    "Bread loaf 1.40 1.43 1.47 1.46 1.52 1.59 1.63 1.68",
    "Rent flat 800 807 811 823 829 833 838 846",
  ]

  with_tool(() => {
    for (folder, year) in [("a", 2024), ("b", 2025)] {
      write_edition(folder, prices, based_on(year), ["2024-Q1 Bread=3 Rent=7"])
      write_file("{folder}/groups.csv", groups_csv(["Food Bread", "Housing Rent"]))
    }

    expect run_command("compare a b") == CommandResult { stdout: printout("groups_rebased.txt") }
  })
}

fn matching_warning(level: Str) -> Text {
  "{level}: The levels are matched in this period, since neither base year has a level in both "
    + "editions. A correction in it would show as a new base year there, and as a revision of the "
    + "other levels.\n"
}

test "a comparison warns when it takes the first shared period to be uncorrected" with scenarios {
  with_tool(() => {
    for (folder, first, price, base_year) in [
      ("a", "2023-Q1", 100, 2023),
      ("b", "2024-Q1", 110, 2025),
    ] {
      prices: List<Text> = ["Food bread {price} {"100 ".repeat(7)}"]
      write_edition(folder, prices, based_on(base_year), ["{first} Food=1"], first)
    }

    expect run_command("compare a b") == CommandResult {
      stdout: printout("first_shared_period.txt"),
      stderr: matching_warning("2024-Q1 index"),
    }

    expect run_command("compare a b --csv").stderr == matching_warning("2024-Q1 index")
  })
}

// The headline is matched in 2024. Fuel's levels end in 2025-Q3 in a, and start in 2024-Q3 in b.
test "a comparison warns if only a group is matched in the first shared period" with scenarios {
  prices: List<Text> = ["Rent flat {"1 ".repeat(12)}", "Coal sack 1 2 3 4 5 6 7 8 9 10 11 12"]
  with_tool(() => {
    for (folder, gap, after, base_year) in [
      ("a", "2025-Q4", "2026-Q1", 2024),
      ("b", "2024-Q3", "2024-Q4", 2026),
    ] {
      write_edition(folder, prices, based_on(base_year), [
        "2024-Q1 Rent=1 Coal=1",
        "{gap} Rent=1 Coal=0",
        "{after} Rent=1 Coal=1",
      ])
      write_file("{folder}/aggregates.csv", groups_csv(["Fuel Coal", "Heating Coal"]))
    }

    found = run_command("compare a b")
    expect found.exit_code == 0 and found.stdout.ends_with("the levels matched in 2024.\n")
    expect found.stderr == matching_warning("2024-Q3 group index, Fuel")
  })
}

test "the closing line names the headline's year, while the warning names a group's period"
    with scenarios {
  prices: List<Text> = [
    "Coal sack 10 10.3 10.1 10.9 11.2 11.1 11.7 12.3 12.1 12.6 12.9 13.3",
    "Rent flat 800 807 811 823 829 833 838 846 851 859 866 871",
  ]

  with_tool(() => {
    write_edition("a", prices, based_on(2024), [
      "2024-Q1 Rent=9 Coal=1",
      "2025-Q4 Rent=9 Coal=0",
      "2026-Q1 Rent=9 Coal=1",
    ])
    write_edition("b", prices, based_on(2026), [
      "2024-Q1 Rent=9 Coal=1",
      "2024-Q3 Rent=9 Coal=0",
      "2024-Q4 Rent=9 Coal=1",
    ])
    for folder in ["a", "b"] {
      write_file("{folder}/aggregates.csv", groups_csv(["Fuel Coal"]))
    }

    expect run_command("compare a b") == CommandResult {
      stdout: printout("group_matched_alone.txt"),
      stderr: matching_warning("2024-Q3 group index, Fuel"),
    }
  })
}

test "a comparison warns once just when it has to take a period's level on trust" with scenarios {
  set_time_limit(120s)
  var seen = Set<Text>()
  with_tool(
    () => for seed in 0..60 {
      first = Settings { base_year: if seed % 5 == 0 { 2021 } else { 2020 } }
      second = Settings { base_year: if seed % 7 == 0 { 2020 } else { 2021 } }
      var (earlier, later) = draw_editions(u32(seed), first.base_year, second.base_year)
      earlier.draw_groups(u32(seed))
      later.draw_groups(if seed % 3 == 0 { u32(seed) } else { ~u32(seed) })
      write_economy("a{seed}", earlier, first)
      write_economy("b{seed}", later, second)

      spots = model.blind_spots(model.truths(earlier, first), model.truths(later, second), [
        first.base_year,
        second.base_year,
      ])
      found = run_command("compare a{seed} b{seed}{if seed % 2 == 0 { " --csv" } else { "" }}")
      expect found.exit_code == 0
      if spots.is_empty() {
        expect found.stderr == ""
        seen.add("none")
      } else {
        expect spots.any(
          name => found.stderr
            == matching_warning("{name.period} {name.measure}, {name.category}".trim_suffix(", "))
        )
        seen.add(if spots[0].category == "" { "the headline" } else { "groups alone" })
        if spots.size > 1 { seen.add("several") }
      }
    }
  )

  expect seen.keys().sorted() == ["groups alone", "none", "several", "the headline"]
}
