// Categories that join and leave, baskets that wait, and those that are refused.
import server/scenarios { CommandResult, run_command }
import ../main { printout, refusal, with_tool }
import ./editions { based_on, write_edition }

test "a category may have a price in the link period of a basket that waits" with scenarios {
  with_tool(() => {
    write_edition("may", ["Food bread 2.03 2.11 2.17 2.23", "Housing rent - - - 823"], weights: [
      "2024-Q1 Food=1",
      "2025-Q1 Food=4 Housing=7",
    ])
    expect run_command("release may")
      == CommandResult { stdout: printout("price_to_join_with.txt") }
  })
}

test "a category may leave when its prices end, and a respelled item is a new one" with scenarios {
  with_tool(() => {
    write_edition(
      "may",
      [
        "Drinks tea 2 2.1 - - -",
        "Drinks coffee 3 3 3.1 3.1 3.2",
        "Post stamp 1.1 1.1 1.3 1.3 -",
        "Drinks Tea - - 2.6 2.7 2.9",
        "Housing rent - - - 823 829",
      ],
      weights: ["2024-Q1 Drinks=5 Post=1", "2025-Q1 Drinks=4 Housing=7"],
    )
    expect run_command("release may") == CommandResult { stdout: printout("category_leaves.txt") }
  })
}

test "either command refuses a basket that leaves out a category with prices" with scenarios {
  prices: List<Text> = ["Food bread 2.03 2.11 2.17 2.23 2.29", "Housing rent 800 807 811 823 829"]
  first = "2024-Q1 Food=3 Housing=7"
  (from, last) = each(("2025-Q1", "2052-Q1 Housing=7"), ("2024-Q4", "2025-Q1 Food=4 Housing=7"))
  with_tool(() => {
    write_edition("typo", prices, weights: [first, "{from} Food=4", last])
    write_edition("zero", prices, weights: [
      first,
      "{from} Food=4 Housing=0",
      last.replace("2052", "2026"),
    ])
    for command in ["release typo", "compare typo zero", "compare zero typo"] {
      expect run_command(command) == refusal(
        1,
        "typo: the weights from {from} leave out Housing, which has a price in {from}. "
          + "A weight of zero drops a category on purpose",
      )
    }

    expect run_command("release zero").exit_code == 0
  })
}

// Food alone rises, by 20% in 2024-Q1, which is the last period.
fn write_new_weights(folder: Str, from: Str) {
  write_edition(
    folder,
    ["Food bread 100 100 100 100 120", "Fuel petrol 100 100 100 100 100"],
    based_on(2023),
    weights: ["2023-Q1 Food=1 Fuel=1", "{from} Food=3 Fuel=1"],
    first: "2023-Q1",
  )
}

test "a basket that's just a year off still waits" with scenarios {
  with_tool(() => {
    write_new_weights("e", "2025-Q1")
    expect run_command("release e --csv --from 2024-Q1") == CommandResult {
      stdout: """
        period,measure,category,value,settled,note
        2024-Q1,index,,110.0,yes,
        2024-Q1,quarterly rate,,10.0,yes,
        2024-Q1,quarterly contribution,Food,10.0,yes,
        2024-Q1,quarterly contribution,Fuel,0.0,yes,
        2024-Q1,annual rate,,10.0,yes,
        2024-Q1,annual contribution,Food,10.0,yes,
        2024-Q1,annual contribution,Fuel,0.0,yes,

        """,
    }
  })
}

test "either command refuses a basket that's more than a year off" with scenarios {
  from = each("2042-Q1", "2025-Q2")
  with_tool(() => {
    write_new_weights("meant", "2024-Q1")
    write_new_weights("typo", from)
    expect run_command("release meant --csv").stdout.contains("2024-Q1,annual rate,,15.0,")
    for command in ["release typo", "compare meant typo", "compare typo meant"] {
      expect run_command(command) == refusal(
        1,
        "typo: the weights from {from} start more than a year after the prices end, in 2024-Q1",
      )
    }
  })
}

test "a first basket with a mistyped year is named, though the weights then start late"
    with scenarios {
  with_tool(() => {
    write_edition(
      "e",
      ["Food bread 2.00 2.04 2.07 2.11 2.15"],
      based_on(2023),
      weights: ["2032-Q1 Food=1", "2024-Q1 Food=1"],
      first: "2023-Q1",
    )
    expect run_command("release e") == refusal(
      1,
      "e: the weights from 2032-Q1 start more than a year after the prices end, in 2024-Q1",
    )
  })
}
