// These tests run the real main on a simulated machine.
import csv
import server/scenarios { CommandResult, run_command, write_file }
import ./commands/editions {
  based_on, housing_and_food, on_a_tie, rising, write_economy, write_edition, write_four_categories,
  write_may,
}
import ./economy { Economy, draw_editions, draw_settings }
import ./helpers { groups_csv }
import ./model

pub fn with_tool(scene: fn()) { scenarios.run(main, autostart: false, scene) }

const printouts = embed "commands/printouts/"

// What a command should print, where that's too long to write out in its test.
pub fn printout(file: Str) -> Text {
  (_, bytes) =
    printouts.first_where(((name, _)) => name == file) else panic("there's no printout {file}")
  bytes.utf8() else panic("a printout is text")
}

pub fn refusal(exit_code: u8, message: Str) -> CommandResult {
  CommandResult { exit_code, stderr: "cpi: {message}\n" }
}

test "compares two editions" with scenarios {
  with_tool(() => {
    write_edition("may", ["Food tea 1 1 1 1 1.02", "Rent flat 1 1 1 1 1"])
    write_edition("june", ["Food tea 1 1 1 1 1.024 1", "Rent flat 1 1 1 1 1.0002 1"])
    expect run_command("compare may june") == CommandResult {
      stdout: """
        Figures by cause
         5  revision
         2  revision hidden by rounding
         7  added
        14  unchanged

        Difference = revision + base year + rounding
        Period   Measure                 Category  Earlier  Later  Difference  Revision  Base year  Rounding  Cause
        2025-Q1  index                               101.0  101.2      0.2000    0.2100     0.0000   -0.0100  revision
        2025-Q1  quarterly rate                        1.0    1.2      0.2000    0.2100     0.0000   -0.0100  revision
        2025-Q1  quarterly contribution  Food          1.0    1.2      0.2000    0.2000     0.0000    0.0000  revision
        2025-Q1  annual rate                           1.0    1.2      0.2000    0.2100     0.0000   -0.0100  revision
        2025-Q1  annual contribution     Food          1.0    1.2      0.2000    0.2000     0.0000    0.0000  revision

        """,
    }

    rows = csv.rows(run_command("compare may june --csv").stdout, ',').map(cells => cells.join("|"))
    expect rows.size == 1 + 28
    expect rows.has(
      "2025-Q1|annual contribution|Rent|0.0|0.0|0.0000|0.0100|0.0000|-0.0100|revision hidden by rounding"
    )
    expect rows.has("2025-Q2|index|||100.0|||||added")
  })
}

// Matched in 2025, whose average goes from 125 to 100, the later levels are 122.5, 125, 125 and
// 127.5.
test "prints a comparison across a new base year, with the old one withdrawn" with scenarios {
  with_tool(() => {
    write_edition("may", ["Food tea 4 4 4 4 5 5 5 5", "Rent flat 4 4 4 4 5 5 5 5"])
    write_edition(
      "june",
      ["Food tea 4.9 5 5 5.1"],
      based_on(2025),
      ["2025-Q1 Food=1"],
      first: "2025-Q1",
    )

    text = run_command("compare may june").stdout
    rows = text.lines().map(line => line.words().list().join(" "))
    expect rows.has("2024-Q4 index 100.0 withdrawn")
    expect rows.has(
      "2025-Q1 index 125.0 98.0 -27.0000 -2.5000 -24.5000 0.0000 revision and new base year"
    )
    expect rows.has("2025-Q2 index 125.0 100.0 -25.0000 0.0000 -25.0000 0.0000 new base year")
    expect text.ends_with("revisions are measured with the levels matched in 2025.\n")
  })
}

test "each group's levels are matched across a new base year" with scenarios {
  prices: List<Text> = [
    "Bread loaf 1.40 1.43 1.47 1.46 1.52 1.59 1.63 1.68",
    "Rent flat 800 807 811 823 829 833 838 846",
  ]

  with_tool(() => {
    for (folder, year) in [("a", 2024), ("b", 2025)] {
      write_edition(folder, prices, based_on(year), ["2024-Q1 Bread=3 Rent=7"])
      write_file("{folder}/groups.csv", groups_csv(["Food Bread", "Housing Rent"]))
    }

    expect run_command("compare a b") == CommandResult {
      stdout: """
        Figures by cause
        30  new base year
        80  unchanged

        Difference = revision + base year + rounding
        Period   Measure      Category  Earlier  Later  Difference  Revision  Base year  Rounding  Cause
        2024-Q1  index                     98.3   92.9     -5.4000    0.0000    -5.3278   -0.0722  new base year
        2024-Q1  group index  Food         97.2   87.2    -10.0000    0.0000    -9.9948   -0.0052  new base year
        2024-Q1  group index  Housing      98.7   95.6     -3.1000    0.0000    -3.0984   -0.0016  new base year
        2024-Q2  index                     99.5   94.1     -5.4000    0.0000    -5.3947   -0.0053  new base year
        2024-Q2  group index  Food         99.3   89.1    -10.2000    0.0000   -10.2090    0.0090  new base year
        2024-Q2  group index  Housing      99.6   96.5     -3.1000    0.0000    -3.1255    0.0255  new base year
        2024-Q3  index                    100.7   95.2     -5.5000    0.0000    -5.4590   -0.0410  new base year
        2024-Q3  group index  Food        102.1   91.6    -10.5000    0.0000   -10.4945   -0.0055  new base year
        2024-Q3  group index  Housing     100.1   97.0     -3.1000    0.0000    -3.1410    0.0410  new base year
        2024-Q4  index                    101.5   96.0     -5.5000    0.0000    -5.5036    0.0036  new base year
        2024-Q4  group index  Food        101.4   91.0    -10.4000    0.0000   -10.4232    0.0232  new base year
        2024-Q4  group index  Housing     101.6   98.4     -3.2000    0.0000    -3.1875   -0.0125  new base year
        2025-Q1  index                    103.3   97.7     -5.6000    0.0000    -5.6000    0.0000  new base year
        2025-Q1  group index  Food        105.6   94.7    -10.9000    0.0000   -10.8515   -0.0485  new base year
        2025-Q1  group index  Housing     102.3   99.1     -3.2000    0.0000    -3.2107    0.0107  new base year
        2025-Q2  index                    105.1   99.4     -5.7000    0.0000    -5.6986   -0.0014  new base year
        2025-Q2  group index  Food        110.4   99.1    -11.3000    0.0000   -11.3512    0.0512  new base year
        2025-Q2  group index  Housing     102.8   99.6     -3.2000    0.0000    -3.2262    0.0262  new base year
        2025-Q3  index                    106.4  100.6     -5.8000    0.0000    -5.7676   -0.0324  new base year
        2025-Q3  group index  Food        113.2  101.6    -11.6000    0.0000   -11.6368    0.0368  new base year
        2025-Q3  group index  Housing     103.4  100.2     -3.2000    0.0000    -3.2456    0.0456  new base year
        2025-Q4  index                    108.1  102.3     -5.8000    0.0000    -5.8620    0.0620  new base year
        2025-Q4  group index  Food        116.7  104.7    -12.0000    0.0000   -11.9938   -0.0062  new base year
        2025-Q4  group index  Housing     104.4  101.1     -3.3000    0.0000    -3.2765   -0.0235  new base year
        2024     index                    100.0   94.6     -5.4000    0.0000    -5.4213    0.0213  new base year
        2024     group index  Food        100.0   89.7    -10.3000    0.0000   -10.2804   -0.0196  new base year
        2024     group index  Housing     100.0   96.9     -3.1000    0.0000    -3.1381    0.0381  new base year
        2025     index                    105.7  100.0     -5.7000    0.0000    -5.7320    0.0320  new base year
        2025     group index  Food        111.5  100.0    -11.5000    0.0000   -11.4583   -0.0417  new base year
        2025     group index  Housing     103.2  100.0     -3.2000    0.0000    -3.2397    0.0397  new base year

        The base years differ, so revisions are measured with the levels matched in 2024.

        """,
    }
  })
}

test "digits that change when categories are grouped are put down to rounding" with scenarios {
  with_tool(() => {
    write_four_categories("a")
    write_four_categories("b")
    write_file("b/groups.csv", groups_csv(housing_and_food))
    expect run_command("compare a b") == CommandResult {
      stdout: """
        Figures by cause
         2  rounding
        32  added
        29  unchanged

        Difference = revision + base year + rounding
        Period   Measure                 Category  Earlier  Later  Difference  Revision  Base year  Rounding  Cause
        2024-Q4  quarterly contribution  Rent          0.8    0.7     -0.1000    0.0000     0.0000   -0.1000  rounding
        2024-Q4  quarterly contribution  Fruit        -0.5   -0.4      0.1000    0.0000     0.0000    0.1000  rounding

        """,
    }
  })
}

fn write_nine_quarters() {
  write_edition(
    "e",
    [
      "Food bread 2.00 2.04 2.07 2.11 2.15 2.16 2.21 2.26 2.31",
      "Food milk 1.10 1.11 1.13 1.13 1.17 1.19 1.19 1.22 1.23",
      "Rent flat 800 800 812 812 830 830 836 841 853",
    ],
    based_on(2023),
    weights: ["2023-Q1 Food=40 Rent=60", "2024-Q1 Food=43 Rent=57"],
    first: "2023-Q1",
  )
}

test "--from prints the latest periods, with notes that start from earlier ones" with scenarios {
  with_tool(() => {
    write_nine_quarters()
    expect run_command("release e --from 2025-Q1") == CommandResult {
      stdout: """
        Consumer price index, 2023 = 100

        Index and rates of change (%)
        Period   Index   Quarterly rate   Annual rate
        2025-Q1  108.1*             1.5           4.3*

        Contributions to the quarterly rate (percentage points)
        Period   Food   Rent   Headline
        2025-Q1   0.7    0.8        1.5

        Contributions to the annual rate (percentage points)
        Period   Food   Rent   Headline
        2025-Q1   2.7    1.6        4.3*

        * Notes. Every figure is worked out before any rounding.
        2025-Q1 index: The figure 108.1 stands for 108.1097. The published annual rate, 4.3 on 103.7, gives 108.2.
        2025-Q1 annual rate: The figure 4.3 stands for 4.2836. The published index, 103.7 to 108.1, gives 4.2. The published quarterly rates compound to 4.4.

        """,
    }
  })
}

test "--from keeps the year that it ends, and leaves out a group's empty tables" with scenarios {
  with_tool(() => {
    write_edition(
      "e",
      [
        "Food bread 2.00 2.04 2.07 2.11 2.15 2.16 2.21 2.26 2.31",
        "Rent flat 800 800 812 812 830 830 836 841 853",
        "Video tape 9.00 8.90 8.70 8.60",
      ],
      based_on(2023),
      weights: ["2023-Q1 Food=35 Rent=60 Video=5", "2024-Q1 Food=43 Rent=57"],
      first: "2023-Q1",
    )
    write_file("e/groups.csv", groups_csv(["Home Food Rent", "Leisure Video"]))
    write_file("e/aggregates.csv", groups_csv(["Core Rent Video"]))
    expect run_command("release e --from 2024-Q4") == CommandResult {
      stdout: """
        Consumer price index, 2023 = 100

        Index and rates of change (%)
        Period   Index   Quarterly rate   Annual rate
        2024-Q4  106.4*             1.3*          5.1*
        2025-Q1  108.3*             1.8           4.8*

        Annual averages
        Period  Index   Annual rate
        2024    104.6           4.6

        Home: Index and rates of change (%)
        Period   Index   Quarterly rate   Annual rate
        2024-Q4  106.6*             1.3           5.1*
        2025-Q1  108.5*             1.8           4.8*

        Home: Annual averages
        Period  Index   Annual rate
        2024    104.8           4.8

        Core: Index and rates of change (%)
        Period   Index   Quarterly rate   Annual rate
        2024-Q4  104.1              0.6           3.6*
        2025-Q1  105.6              1.4           2.8*

        Core: Annual averages
        Period  Index   Annual rate
        2024    103.3           3.3

        Contributions to the quarterly rate (percentage points)
        Period   Home   Leisure   Headline
        2024-Q4   1.3       0.0        1.3*
        2025-Q1   1.8       0.0        1.8

        Home: Contributions to the headline quarterly rate (percentage points)
        Period   Food   Rent   Total
        2024-Q4   1.0    0.3     1.3
        2025-Q1   1.0    0.8     1.8

        Leisure: Contributions to the headline quarterly rate (percentage points)
        Period   Video   Total
        2024-Q4    0.0     0.0
        2025-Q1    0.0     0.0

        Contributions to the annual rate (percentage points)
        Period   Home   Leisure   Headline
        2024-Q4   5.1       0.0        5.1*
        2025-Q1   4.8       0.0        4.8*

        Home: Contributions to the headline annual rate (percentage points)
        Period   Food   Rent   Total
        2024-Q4   3.1    2.0     5.1
        2025-Q1   3.2    1.6     4.8

        Leisure: Contributions to the headline annual rate (percentage points)
        Period   Video   Total
        2024-Q4    0.0     0.0
        2025-Q1    0.0     0.0

        * Notes. Every figure is worked out before any rounding.
        2024-Q4 index: The figure 106.4 stands for 106.4427. The published quarterly rate, 1.3 on 105.1, gives 106.5. The published annual rate, 5.1 on 101.3, gives 106.5.
        2024-Q4 quarterly rate: The figure 1.3 stands for 1.3208. The published index, 105.1 to 106.4, gives 1.2.
        2024-Q4 annual rate: The figure 5.1 stands for 5.0926. The published index, 101.3 to 106.4, gives 5.0.
        2024-Q4 group index, Home: The figure 106.6 stands for 106.6323. The published annual rate, 5.1 on 101.5, gives 106.7.
        2024-Q4 group annual rate, Home: The figure 5.1 stands for 5.0926. The published index, 101.5 to 106.6, gives 5.0.
        2024-Q4 group annual rate, Core: The figure 3.6 stands for 3.5714. The published quarterly rates compound to 3.5.
        2025-Q1 index: The figure 108.3 stands for 108.3279. The published annual rate, 4.8 on 103.4, gives 108.4.
        2025-Q1 annual rate: The figure 4.8 stands for 4.7759. The published index, 103.4 to 108.3, gives 4.7.
        2025-Q1 group index, Home: The figure 108.5 stands for 108.5208. The published annual rate, 4.8 on 103.6, gives 108.6.
        2025-Q1 group annual rate, Home: The figure 4.8 stands for 4.7759. The published index, 103.6 to 108.5, gives 4.7.
        2025-Q1 group annual rate, Core: The figure 2.8 stands for 2.7711. The published quarterly rates compound to 2.7.

        """,
    }
  })
}

test "--from cuts the CSV too" with scenarios {
  with_tool(() => {
    write_edition(
      "e",
      [
        "Food bread 2.00 2.01 2.03 2.03 2.04 2.07 2.07 2.08 2.11 2.11 2.12 2.14 2.17",
        "Rent flat 801 801 801 806 806 806 811 811 811 819 819 821 826",
      ],
      weights: ["2024-01 Food=40 Rent=60"],
      first: "2024-01",
    )
    expect run_command("release e --from 2024-12 --csv") == CommandResult {
      stdout: """
        period,measure,category,value,settled,note
        2024-12,index,,102.3,yes,"The figure 102.3 stands for 102.2727. The published monthly rate, 0.5 on 101.7, gives 102.2."
        2024-12,monthly rate,,0.5,yes,"The figure 0.5 stands for 0.5299. The published index, 101.7 to 102.3, gives 0.6."
        2024-12,monthly contribution,Food,0.4,yes,
        2024-12,monthly contribution,Rent,0.1,yes,
        2025-01,index,,103.2,yes,"The figure 103.2 stands for 103.2283. The published annual rate, 5.3 on 98.1, gives 103.3."
        2025-01,monthly rate,,0.9,yes,
        2025-01,monthly contribution,Food,0.6,yes,
        2025-01,monthly contribution,Rent,0.3,yes,"The figure 0.3 stands for 0.3591. It's moved from 0.4, so that the contributions add up."
        2025-01,annual rate,,5.3,yes,"The figure 5.3 stands for 5.2727. The published index, 98.1 to 103.2, gives 5.2."
        2025-01,annual contribution,Food,3.4,yes,
        2025-01,annual contribution,Rent,1.9,yes,
        2024,index,,100.0,yes,

        """,
    }
  })
}

test "--from the first period prints the full release" with scenarios {
  format = each("", " --csv")
  with_tool(() => {
    write_nine_quarters()
    full = run_command("release e{format}")
    expect full.exit_code == 0 and run_command("release e --from 2023-Q1{format}") == full
  })
}

test "columns fit the printed rows, and the notes' heading goes with the notes" with scenarios {
  with_tool(() => {
    write_edition("e", ["Food tea 1 100 100 100"], weights: ["2024-Q1 Food=1"])
    full = run_command("release e").stdout
    expect full.contains("2024-Q2  9900.0") and full.contains("* Notes.")
    expect run_command("release e --from 2024-Q3") == CommandResult {
      stdout: """
        Consumer price index, 2024 = 100

        Index and rates of change (%)
        Period   Index   Quarterly rate   Annual rate
        2024-Q3  132.9              0.0
        2024-Q4  132.9              0.0

        Annual averages
        Period  Index   Annual rate
        2024    100.0

        Contributions to the quarterly rate (percentage points)
        Period   Food   Headline
        2024-Q3   0.0        0.0
        2024-Q4   0.0        0.0

        """,
    }
  })
}

test "--from has to name one of the edition's periods" with scenarios {
  // 0674-09 is as many months from the year 0 as 2024-Q1 is quarters.
  text = each("2025-Q2", "2022-Q4", "2024-12", "0674-09", "2024", "2024-q1", "-Q1", "latest")
  with_tool(() => {
    write_nine_quarters()
    expect run_command("release e --from {text}")
      == refusal(2, "--from has to be a period from 2023-Q1 to 2025-Q1, not '{text}'")
  })
}

test "--from hides no mistake in an earlier period, and isn't for compare" with scenarios {
  with_tool(() => {
    write_nine_quarters()
    compared = run_command("compare e e --from 2025-Q1")
    expect compared.exit_code == 2 and compared.stdout == ""

    write_edition("e", ["Food tea x 1 1 1"], weights: ["2024-Q1 Food=1"])
    expect run_command("release e --from 2024-Q4")
      == refusal(1, "e/prices.csv: line 2: expected a price such as 12 or 3.49, not 'x'")
  })
}

// Expects a release to be withheld for just one figure, which is left out of it.
fn expect_withheld_for(figure: Str, found: CommandResult) {
  expect found.exit_code == 3 and found.stdout == ""
  [doubt, _] = found.stderr.lines() else panic("one figure is listed, and then what to do")
  expect doubt.starts_with("{figure}: The figure ") and doubt.contains(" isn't settled.")
  expect doubt.ends_with(" A reader's sum for a later figure uses it.")
}

test "a tie that's left out doesn't withhold the release" with scenarios {
  with_tool(() => {
    write_edition(
      "e",
      [
        "Food tea 4.00 4.03 4.05 4.08 4.09 4.13 4.16",
        "Food rice 8.00 8.00 8.10 8.11 8.18 8.25 8.37",
      ],
      based_on(2023),
      weights: ["2023-Q1 Food=1", "2024-Q1 Food=1"],
      first: "2023-Q1",
    )
    expect run_command("release e --from 2024-Q3") == CommandResult {
      stdout: """
        Consumer price index, 2023 = 100

        Index and rates of change (%)
        Period   Index   Quarterly rate   Annual rate
        2024-Q3  103.5*             1.1*          3.0*

        Contributions to the quarterly rate (percentage points)
        Period   Food   Headline
        2024-Q3   1.1        1.1*

        Contributions to the annual rate (percentage points)
        Period   Food   Headline
        2024-Q3   3.0        3.0*

        * Notes. Every figure is worked out before any rounding.
        2024-Q3 index: The figure 103.5 stands for 103.4556. The published quarterly rate, 1.1 on 102.3, gives 103.4. The published annual rate, 3.0 on 100.4, gives 103.4.
        2024-Q3 quarterly rate: The figure 1.1 stands for 1.0898. The published index, 102.3 to 103.5, gives 1.2.
        2024-Q3 annual rate: The figure 3.0 stands for 3.0242. The published index, 100.4 to 103.5, gives 3.1.

        """,
    }

    refused = run_command("release e --from 2024-Q1")
    expect refused.exit_code == 3 and refused.stdout == ""
    expect refused.stderr.starts_with("2024-Q1 annual rate: The figure 2.3 isn't settled.")
  })
}

// The level for 2025-Q1 is exactly 100.25, so it and its rates are ties.
fn write_tied_level() {
  write_edition(
    "e",
    [
      "Food tea 200 400 400 400 400 401 402.1 402.1",
      "Food jam 400 400 400 400 400 401 402.1 402.1",
    ],
    weights: ["2023-Q4 Food=1"],
    first: "2023-Q4",
  )
}

test "an unsettled level that a note quotes goes out only on request, and flagged" with scenarios {
  format = each("", " --csv")
  with_tool(() => {
    write_tied_level()
    refused = run_command("release e --from 2025-Q2{format}")
    expect refused.exit_code == 3 and refused.stdout == ""
    [level, rate, _] = refused.stderr.lines() else panic("no sum uses the other ties")
    expect level.starts_with("2025-Q1 index: The figure 100.3 isn't settled.")
    expect rate.starts_with("2025-Q1 quarterly rate: The figure 0.3 isn't settled.")
    expect [level, rate].all(line => line.ends_with(" A reader's sum for a later figure uses it."))

    allowed = run_command("release e --from 2025-Q2 --allow-unsettled{format}").stdout
    expect allowed.contains("The published quarterly rate, 0.3 on 100.3?, gives 100.6.")
    expect allowed.contains("The published index, 100.3? to 100.5, gives 0.2.")

    // Where the level is printed, its own cell or row flags it.
    expect run_command("release e --from 2025-Q1 --allow-unsettled{format}").stdout
      .contains("The published index, 100.3 to 100.5, gives 0.2.")
  })
}

test "a note that compounds an unsettled rate goes out only on request" with scenarios {
  with_tool(() => {
    write_tied_level()
    expect_withheld_for("2025-Q1 quarterly rate", run_command("release e --from 2025-Q3"))

    found = run_command("release e --from 2025-Q3 --allow-unsettled")
    expect found.exit_code == 0 and found.stderr == ""
    expect found.stdout.ends_with("The published quarterly rates compound to 0.6.\n")
  })
}

fn matching_warning(level: Str) -> Text {
  "{level}: The levels are matched in this period, since neither base year has a level in both "
    + "editions. A correction in it would show as a new base year there, and as a revision of the "
    + "other levels.\n"
}

test "a comparison warns when it takes the first shared period to be uncorrected" with scenarios {
  with_tool(() => {
    for (folder, first, price, base_year) in [
      ("a", "2023-Q1", 100, 2023),
      ("b", "2024-Q1", 110, 2025),
    ] {
      prices: List<Text> = ["Food bread {price} {"100 ".repeat(7)}"]
      write_edition(folder, prices, based_on(base_year), ["{first} Food=1"], first)
    }

    expect run_command("compare a b") == CommandResult {
      stdout: """
        Figures by cause
         2  revision
         4  revision and new base year
         1  new base year
        22  withdrawn
        22  added
         4  unchanged

        Difference = revision + base year + rounding
        Period   Measure                 Category  Earlier  Later  Difference  Revision  Base year  Rounding  Cause
        2023-Q1  index                               100.0                                                    withdrawn
        2023-Q2  index                               100.0                                                    withdrawn
        2023-Q2  quarterly rate                        0.0                                                    withdrawn
        2023-Q2  quarterly contribution  Food          0.0                                                    withdrawn
        2023-Q3  index                               100.0                                                    withdrawn
        2023-Q3  quarterly rate                        0.0                                                    withdrawn
        2023-Q3  quarterly contribution  Food          0.0                                                    withdrawn
        2023-Q4  index                               100.0                                                    withdrawn
        2023-Q4  quarterly rate                        0.0                                                    withdrawn
        2023-Q4  quarterly contribution  Food          0.0                                                    withdrawn
        2024-Q1  index                               100.0  110.0     10.0000    0.0000    10.0000    0.0000  new base year
        2024-Q1  quarterly rate                        0.0                                                    withdrawn
        2024-Q1  quarterly contribution  Food          0.0                                                    withdrawn
        2024-Q1  annual rate                           0.0                                                    withdrawn
        2024-Q1  annual contribution     Food          0.0                                                    withdrawn
        2024-Q2  index                               100.0  100.0      0.0000   -9.0909     9.0909    0.0000  revision and new base year
        2024-Q2  quarterly rate                        0.0   -9.1     -9.1000   -9.0909     0.0000   -0.0091  revision
        2024-Q2  quarterly contribution  Food          0.0   -9.1     -9.1000   -9.0909     0.0000   -0.0091  revision
        2024-Q2  annual rate                           0.0                                                    withdrawn
        2024-Q2  annual contribution     Food          0.0                                                    withdrawn
        2024-Q3  index                               100.0  100.0      0.0000   -9.0909     9.0909    0.0000  revision and new base year
        2024-Q3  annual rate                           0.0                                                    withdrawn
        2024-Q3  annual contribution     Food          0.0                                                    withdrawn
        2024-Q4  index                               100.0  100.0      0.0000   -9.0909     9.0909    0.0000  revision and new base year
        2024-Q4  annual rate                           0.0                                                    withdrawn
        2024-Q4  annual contribution     Food          0.0                                                    withdrawn
        2023     index                               100.0                                                    withdrawn
        2024     index                               100.0  102.5      2.5000   -6.8182     9.3182    0.0000  revision and new base year
        2024     annual rate                           0.0                                                    withdrawn

        The base years differ, so revisions are measured with the levels matched in 2024-Q1.

        """,
      stderr: matching_warning("2024-Q1 index"),
    }

    expect run_command("compare a b --csv").stderr == matching_warning("2024-Q1 index")
  })
}

// The headline is matched in 2024. Fuel's levels end in 2025-Q3 in a, and start in 2024-Q3 in b.
test "it warns too if only a group is matched there" with scenarios {
  prices: List<Text> = ["Rent flat {"1 ".repeat(12)}", "Coal sack 1 2 3 4 5 6 7 8 9 10 11 12"]
  with_tool(() => {
    for (folder, gap, after, base_year) in [
      ("a", "2025-Q4", "2026-Q1", 2024),
      ("b", "2024-Q3", "2024-Q4", 2026),
    ] {
      write_edition(folder, prices, based_on(base_year), [
        "2024-Q1 Rent=1 Coal=1",
        "{gap} Rent=1 Coal=0",
        "{after} Rent=1 Coal=1",
      ])
      write_file("{folder}/aggregates.csv", groups_csv(["Fuel Coal", "Heating Coal"]))
    }

    found = run_command("compare a b")
    expect found.exit_code == 0 and found.stdout.ends_with("the levels matched in 2024.\n")
    expect found.stderr == matching_warning("2024-Q3 group index, Fuel")
  })
}

test "a comparison warns once just when it has to take a period's level on trust" with scenarios {
  set_time_limit(120s)
  var seen = Set<Text>()
  with_tool(
    () => for seed in 0..60 {
      first = Settings { base_year: if seed % 5 == 0 { 2021 } else { 2020 } }
      second = Settings { base_year: if seed % 7 == 0 { 2020 } else { 2021 } }
      var (earlier, later) = draw_editions(u32(seed), first.base_year, second.base_year)
      earlier.draw_groups(u32(seed))
      later.draw_groups(if seed % 3 == 0 { u32(seed) } else { ~u32(seed) })
      write_economy("a{seed}", earlier, first)
      write_economy("b{seed}", later, second)

      spots = model.blind_spots(model.truths(earlier, first), model.truths(later, second), [
        first.base_year,
        second.base_year,
      ])
      found = run_command("compare a{seed} b{seed}{if seed % 2 == 0 { " --csv" } else { "" }}")
      expect found.exit_code == 0
      if spots.is_empty() {
        expect found.stderr == ""
        seen.add("none")
      } else {
        expect spots.any(
          name => found.stderr
            == matching_warning("{name.period} {name.measure}, {name.category}".trim_suffix(", "))
        )
        seen.add(if spots[0].category == "" { "the headline" } else { "groups alone" })
        if spots.size > 1 { seen.add("several") }
      }
    }
  )

  expect seen.keys().sorted() == ["groups alone", "none", "several", "the headline"]
}

test "a bulletin doesn't lose a note to a wrong guess at an earlier level" with scenarios {
  prices: List<Text> = ["Food bread 3.45 3.51 3.54 3.57 3.63", "Food milk 1.71 1.71 1.71 1.75 1.77"]
  with_tool(() => {
    write_edition("e", prices, weights: ["2024-Q1 Food=1"])
    expect run_command("release e --from 2025-Q1").stdout
      .contains("The published index, 98.7 to 103.1, gives 4.5.")

    write_edition("e", prices, `{"base_year": 2024, "precision": 5}`, ["2024-Q1 Food=1"])
    expect_withheld_for("2024-Q1 index", run_command("release e --from 2025-Q1"))

    allowed = run_command("release e --from 2025-Q1 --allow-unsettled")
    expect allowed.exit_code == 0 and not allowed.stdout.contains("98.7")
  })
}

// The level for 2024-Q2 is exactly 100.25.
fn write_old_tie(last_tea: Str, last_rice: Str) {
  write_edition(
    "e",
    [
      "Food tea 4 4 4 4 4.1 4.01 4.07 4.11 4.16 4.19 4.23 {last_tea}",
      "Food rice 8 8 8 8 8 8.02 8.17 8.2 8.31 8.36 8.47 {last_rice}",
    ],
    based_on(2023),
    weights: ["2023-Q1 Food=1", "2024-Q2 Food=1"],
    first: "2023-Q1",
  )
}

test "an old tie holds up just the bulletin whose year's totals use it" with scenarios {
  with_tool(() => {
    write_old_tie("-", "-")
    expect run_command("release e --from 2025-Q3") == CommandResult {
      stdout: """
        Consumer price index, 2023 = 100

        Index and rates of change (%)
        Period   Index   Quarterly rate   Annual rate
        2025-Q3  105.8              1.1           3.8*

        Contributions to the quarterly rate (percentage points)
        Period   Food   Headline
        2025-Q3   1.1        1.1

        Contributions to the annual rate (percentage points)
        Period   Food   Headline
        2025-Q3   3.8        3.8*

        * Notes. Every figure is worked out before any rounding.
        2025-Q3 annual rate: The figure 3.8 stands for 3.8015. The published quarterly rates compound to 3.9.

        """,
    }

    write_old_tie("4.29", "8.52")
    expect_withheld_for("2024-Q2 index", run_command("release e --from 2025-Q4"))
  })
}
