// What `release` prints, and when it's withheld.
import csv
import server/scenarios { CommandResult, run_command }
import ../main { printout, with_tool }
import ./editions { on_a_tie, rising, write_edition, write_may }

test "prints the release tables" with scenarios {
  with_tool(() => {
    write_edition("may", rising)
    expect run_command("release may") == CommandResult { stdout: printout("release.txt") }
  })
}

test "monthly tables keep the decimals that the settings give levels and rates" with scenarios {
  with_tool(() => {
    write_edition(
      "e",
      [
        "Food bread 2.00 2.01 2.03 2.03 2.04 2.07 2.07 2.08 2.11 2.11 2.12 2.14 2.17 2.16",
        "Food milk 1.10 1.10 1.12 1.13 1.13 1.13 1.15 1.15 1.16 1.19 1.19 1.19 1.21 1.23",
        "Rent flat 801 801 801 806 806 806 811 811 811 819 819 821 826 829",
      ],
      `{"base_year": 2024, "index_decimals": 0, "rate_decimals": 2}`,
      weights: ["2024-01 Food=40 Rent=60", "2025-01 Food=43 Rent=57"],
      first: "2024-01",
    )
    expect run_command("release e --from 2024-12")
      == CommandResult { stdout: printout("monthly_with_other_decimals.txt") }
  })
}

test "CSV carries the same figures, notes and flags" with scenarios {
  with_tool(() => {
    write_edition("may", ["Food tea 100 100 100 99.74", "Rent flat 100 100 100 99.72"])
    rows = csv.rows(run_command("release may --csv").stdout, ',')
    expect rows.last_items(5).map(cells => cells.join("|")) == [
      "2024-Q4|index||99.8|yes|",
      "2024-Q4|quarterly rate||-0.3|yes|",
      "2024-Q4|quarterly contribution|Food|-0.1|yes|",
      "2024-Q4|quarterly contribution|Rent|-0.2|yes|The figure -0.2 stands for -0.1400. "
        + "It's moved from -0.1, so that the contributions add up.",
      "2024|index||100.0|yes|",
    ]

    write_edition("may", on_a_tie)
    expect run_command("release may --csv").stdout == ""
    expect run_command("release may --csv --allow-unsettled").stdout
      .contains("2024-Q4,quarterly rate,,0.3,no,")
  })
}

test "a category's contribution isn't called its rate" with scenarios {
  with_tool(() => {
    write_may(last_fare: "2.20")
    rows = csv.rows(run_command("release e --csv --from 2025-Q1").stdout, ',')
    expect rows.filter(row => row[2] == "Transport").map(row => "{row[1]} {row[3]}") == [
      "quarterly contribution 0.6",
      "annual contribution 0.3",
      "group index 101.7",
      "group quarterly rate 3.0",
      "group annual rate 1.3",
      "group quarterly contribution 0.6",
      "group annual contribution 0.3",
    ]
  })
}

test "a release is withheld until the precision settles it" with scenarios {
  with_tool(() => {
    write_edition("may", rising, `{"base_year": 2024, "precision": 3}`)
    found = run_command("release may")
    expect found.exit_code == 3 and found.stdout == ""
    expect found.stderr.contains("2024-Q2 quarterly rate: ")

    write_edition("may", rising, `{"base_year": 2024, "precision": 12}`)
    expect run_command("release may").exit_code == 0
  })
}

test "a tie that no precision settles is released only on request, and flagged" with scenarios {
  with_tool(() => {
    write_edition("may", on_a_tie)
    flag = "2024-Q4 quarterly rate: The figure 0.3 isn't settled. The true value is between 0.249999999999"
    refused = run_command("release may")
    expect refused.exit_code == 3 and refused.stdout == "" and refused.stderr.starts_with(flag)
    expect refused.stderr.count("also depends on the headline") == 2

    allowed = run_command("release may --allow-unsettled")
    expect allowed.exit_code == 0 and allowed.stdout.contains(flag)
    expect allowed.stdout.contains("2024-Q4   0.2?   0.1?       0.3?\n")
  })
}

test "a tie between exact figures is settled" with scenarios {
  with_tool(() => {
    write_edition("may", on_a_tie[1..])
    expect run_command("release may").stdout.contains("2024-Q4   0.2*   0.1        0.3\n")
  })
}
