// A bulletin is a release that's printed from one of its later periods, with `--from`.
import server/scenarios { CommandResult, run_command, write_file }
import ../helpers { groups_csv }
import ../main { printout, refusal, with_tool }
import ./editions { based_on, write_edition }

fn write_nine_quarters() {
  write_edition(
    "e",
    [
      "Food bread 2.00 2.04 2.07 2.11 2.15 2.16 2.21 2.26 2.31",
      "Food milk 1.10 1.11 1.13 1.13 1.17 1.19 1.19 1.22 1.23",
      "Rent flat 800 800 812 812 830 830 836 841 853",
    ],
    based_on(2023),
    weights: ["2023-Q1 Food=40 Rent=60", "2024-Q1 Food=43 Rent=57"],
    first: "2023-Q1",
  )
}

test "--from prints the latest periods, with notes that start from earlier ones" with scenarios {
  with_tool(() => {
    write_nine_quarters()
    expect run_command("release e --from 2025-Q1")
      == CommandResult { stdout: printout("bulletin.txt") }
  })
}

test "--from keeps the year that it ends, and leaves out a group's empty tables" with scenarios {
  with_tool(() => {
    write_edition(
      "e",
      [
        "Food bread 2.00 2.04 2.07 2.11 2.15 2.16 2.21 2.26 2.31",
        "Rent flat 800 800 812 812 830 830 836 841 853",
        "Video tape 9.00 8.90 8.70 8.60",
      ],
      based_on(2023),
      weights: ["2023-Q1 Food=35 Rent=60 Video=5", "2024-Q1 Food=43 Rent=57"],
      first: "2023-Q1",
    )
    write_file("e/groups.csv", groups_csv(["Home Food Rent", "Leisure Video"]))
    write_file("e/aggregates.csv", groups_csv(["Core Rent Video"]))
    expect run_command("release e --from 2024-Q4")
      == CommandResult { stdout: printout("bulletin_with_groups.txt") }
  })
}

test "--from cuts the CSV too" with scenarios {
  with_tool(() => {
    write_edition(
      "e",
      [
        "Food bread 2.00 2.01 2.03 2.03 2.04 2.07 2.07 2.08 2.11 2.11 2.12 2.14 2.17",
        "Rent flat 801 801 801 806 806 806 811 811 811 819 819 821 826",
      ],
      weights: ["2024-01 Food=40 Rent=60"],
      first: "2024-01",
    )
    expect run_command("release e --from 2024-12 --csv") == CommandResult {
      stdout: """
        period,measure,category,value,settled,note
        2024-12,index,,102.3,yes,"The figure 102.3 stands for 102.2727. The published monthly rate, 0.5 on 101.7, gives 102.2."
        2024-12,monthly rate,,0.5,yes,"The figure 0.5 stands for 0.5299. The published index, 101.7 to 102.3, gives 0.6."
        2024-12,monthly contribution,Food,0.4,yes,
        2024-12,monthly contribution,Rent,0.1,yes,
        2025-01,index,,103.2,yes,"The figure 103.2 stands for 103.2283. The published annual rate, 5.3 on 98.1, gives 103.3."
        2025-01,monthly rate,,0.9,yes,
        2025-01,monthly contribution,Food,0.6,yes,
        2025-01,monthly contribution,Rent,0.3,yes,"The figure 0.3 stands for 0.3591. It's moved from 0.4, so that the contributions add up."
        2025-01,annual rate,,5.3,yes,"The figure 5.3 stands for 5.2727. The published index, 98.1 to 103.2, gives 5.2."
        2025-01,annual contribution,Food,3.4,yes,
        2025-01,annual contribution,Rent,1.9,yes,
        2024,index,,100.0,yes,

        """,
    }
  })
}

test "--from the first period prints the full release" with scenarios {
  format = each("", " --csv")
  with_tool(() => {
    write_nine_quarters()
    full = run_command("release e{format}")
    expect full.exit_code == 0 and run_command("release e --from 2023-Q1{format}") == full
  })
}

test "columns fit the printed rows, and the notes' heading goes with the notes" with scenarios {
  with_tool(() => {
    write_edition("e", ["Food tea 1 100 100 100"], weights: ["2024-Q1 Food=1"])
    full = run_command("release e").stdout
    expect full.contains("2024-Q2  9900.0") and full.contains("* Notes.")
    expect run_command("release e --from 2024-Q3")
      == CommandResult { stdout: printout("bulletin_without_notes.txt") }
  })
}

test "--from has to name one of the edition's periods" with scenarios {
  // 0674-09 is as many months from the year 0 as 2024-Q1 is quarters.
  text = each("2025-Q2", "2022-Q4", "2024-12", "0674-09", "2024", "2024-q1", "-Q1", "latest")
  with_tool(() => {
    write_nine_quarters()
    expect run_command("release e --from {text}")
      == refusal(2, "--from has to be a period from 2023-Q1 to 2025-Q1, not '{text}'")
  })
}

test "--from hides no mistake in an earlier period, and isn't for compare" with scenarios {
  with_tool(() => {
    write_nine_quarters()
    compared = run_command("compare e e --from 2025-Q1")
    expect compared.exit_code == 2 and compared.stdout == ""

    write_edition("e", ["Food tea x 1 1 1"], weights: ["2024-Q1 Food=1"])
    expect run_command("release e --from 2024-Q4")
      == refusal(1, "e/prices.csv: line 2: expected a price such as 12 or 3.49, not 'x'")
  })
}

// Expects a release to be withheld for just one figure, which is left out of it.
fn expect_withheld_for(figure: Str, found: CommandResult) {
  expect found.exit_code == 3 and found.stdout == ""
  [doubt, _] = found.stderr.lines() else panic("one figure is listed, and then what to do")
  expect doubt.starts_with("{figure}: The figure ") and doubt.contains(" isn't settled.")
  expect doubt.ends_with(" A reader's sum for a later figure uses it.")
}

test "a tie that's left out doesn't withhold the release" with scenarios {
  with_tool(() => {
    write_edition(
      "e",
      [
        "Food tea 4.00 4.03 4.05 4.08 4.09 4.13 4.16",
        "Food rice 8.00 8.00 8.10 8.11 8.18 8.25 8.37",
      ],
      based_on(2023),
      weights: ["2023-Q1 Food=1", "2024-Q1 Food=1"],
      first: "2023-Q1",
    )
    expect run_command("release e --from 2024-Q3")
      == CommandResult { stdout: printout("bulletin_after_a_tie.txt") }

    refused = run_command("release e --from 2024-Q1")
    expect refused.exit_code == 3 and refused.stdout == ""
    expect refused.stderr.starts_with("2024-Q1 annual rate: The figure 2.3 isn't settled.")
  })
}

// The level for 2025-Q1 is exactly 100.25, so it and its rates are ties.
fn write_tied_level() {
  write_edition(
    "e",
    [
      "Food tea 200 400 400 400 400 401 402.1 402.1",
      "Food jam 400 400 400 400 400 401 402.1 402.1",
    ],
    weights: ["2023-Q4 Food=1"],
    first: "2023-Q4",
  )
}

test "an unsettled level that a note quotes goes out only on request, and flagged" with scenarios {
  format = each("", " --csv")
  with_tool(() => {
    write_tied_level()
    refused = run_command("release e --from 2025-Q2{format}")
    expect refused.exit_code == 3 and refused.stdout == ""
    [level, rate, _] = refused.stderr.lines() else panic("no sum uses the other ties")
    expect level.starts_with("2025-Q1 index: The figure 100.3 isn't settled.")
    expect rate.starts_with("2025-Q1 quarterly rate: The figure 0.3 isn't settled.")
    expect [level, rate].all(line => line.ends_with(" A reader's sum for a later figure uses it."))

    allowed = run_command("release e --from 2025-Q2 --allow-unsettled{format}").stdout
    expect allowed.contains("The published quarterly rate, 0.3 on 100.3?, gives 100.6.")
    expect allowed.contains("The published index, 100.3? to 100.5, gives 0.2.")

    // Where the level is printed, its own cell or row flags it.
    expect run_command("release e --from 2025-Q1 --allow-unsettled{format}").stdout
      .contains("The published index, 100.3 to 100.5, gives 0.2.")
  })
}

test "a bulletin's notes flag the tied level that they start from" with scenarios {
  with_tool(() => {
    write_edition(
      "e",
      ["Food tea 4 4 4 4 4.1 4.01 4.07", "Food rice 8 8 8 8 8 8.02 8.17"],
      based_on(2023),
      weights: ["2023-Q1 Food=1", "2024-Q2 Food=1"],
      first: "2023-Q1",
    )
    expect run_command("release e --from 2024-Q3 --allow-unsettled")
      == CommandResult { stdout: printout("bulletin_with_a_flagged_level.txt") }
  })
}

test "a note that compounds an unsettled rate goes out only on request" with scenarios {
  with_tool(() => {
    write_tied_level()
    expect_withheld_for("2025-Q1 quarterly rate", run_command("release e --from 2025-Q3"))

    found = run_command("release e --from 2025-Q3 --allow-unsettled")
    expect found.exit_code == 0 and found.stderr == ""
    expect found.stdout.ends_with("The published quarterly rates compound to 0.6.\n")
  })
}

test "a bulletin doesn't lose a note to a wrong guess at an earlier level" with scenarios {
  prices: List<Text> = ["Food bread 3.45 3.51 3.54 3.57 3.63", "Food milk 1.71 1.71 1.71 1.75 1.77"]
  with_tool(() => {
    write_edition("e", prices, weights: ["2024-Q1 Food=1"])
    expect run_command("release e --from 2025-Q1").stdout
      .contains("The published index, 98.7 to 103.1, gives 4.5.")

    write_edition("e", prices, `{"base_year": 2024, "precision": 5}`, ["2024-Q1 Food=1"])
    expect_withheld_for("2024-Q1 index", run_command("release e --from 2025-Q1"))

    allowed = run_command("release e --from 2025-Q1 --allow-unsettled")
    expect allowed.exit_code == 0 and not allowed.stdout.contains("98.7")
  })
}

// The level for 2024-Q2 is exactly 100.25.
fn write_old_tie(last_tea: Str, last_rice: Str) {
  write_edition(
    "e",
    [
      "Food tea 4 4 4 4 4.1 4.01 4.07 4.11 4.16 4.19 4.23 {last_tea}",
      "Food rice 8 8 8 8 8 8.02 8.17 8.2 8.31 8.36 8.47 {last_rice}",
    ],
    based_on(2023),
    weights: ["2023-Q1 Food=1", "2024-Q2 Food=1"],
    first: "2023-Q1",
  )
}

test "an old tie holds up just the bulletin whose year's totals use it" with scenarios {
  with_tool(() => {
    write_old_tie("-", "-")
    expect run_command("release e --from 2025-Q3")
      == CommandResult { stdout: printout("bulletin_after_an_old_tie.txt") }

    write_old_tie("4.29", "8.52")
    expect_withheld_for("2024-Q2 index", run_command("release e --from 2025-Q4"))
  })
}
