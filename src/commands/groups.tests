// Groups and aggregates in a release.
import server/scenarios { CommandResult, run_command, write_file }
import ../helpers { groups_csv }
import ../main { printout, refusal, with_tool }
import ./editions { based_on, housing_and_food, on_a_tie, write_edition, write_four_categories }

test "prints each group's tables, and contributions in two tiers" with scenarios {
  with_tool(() => {
    write_four_categories("e")
    write_file("e/groups.csv", groups_csv(housing_and_food))
    expect run_command("release e") == CommandResult { stdout: printout("groups.txt") }
  })
}

test "aggregates have their own tables, and leave the contributions alone" with scenarios {
  with_tool(() => {
    write_four_categories("e")
    write_file("e/aggregates.csv", groups_csv(["All_but_energy Bread Fruit Rent", "Fruit Fruit"]))
    expect run_command("release e") == CommandResult { stdout: printout("aggregates.txt") }
  })
}

test "the CSV has each group's measures after a period's usual rows" with scenarios {
  with_tool(() => {
    write_four_categories("e")
    write_file("e/groups.csv", groups_csv(["Food Bread Fruit", "Rent Rent", "Energy Power"]))
    write_file("e/aggregates.csv", groups_csv(["Core Bread Rent"]))
    expect run_command("release e --csv") == CommandResult { stdout: printout("groups.csv") }
  })
}

test "a group has figures of its own only while it has weight" with scenarios {
  with_tool(() => {
    write_edition(
      "e",
      [
        "Rent flat 800 807 811 823 829 840 846 851",
        "Flights return 200 232 262 214 - 240 277 229",
        "Courses term - - - - - 510 515 531",
      ],
      weights: [
        "2024-Q1 Rent=9 Flights=1",
        "2025-Q1 Rent=9 Flights=0",
        "2025-Q3 Rent=17 Flights=2 Courses=1",
        "2026-Q1 Rent=17 Flights=2 Courses=1 Vets=1",
      ],
    )
    write_file("e/groups.csv", groups_csv([
      "Housing Rent", "Travel Flights", "Education Courses", "Pets Vets",
    ]))
    expect run_command("release e") == CommandResult { stdout: printout("stretches.txt") }
  })
}

// No drawn edition is long enough for this.
test "a stretch without the base year has a rate between its averages, but no levels"
    with scenarios {
  with_tool(() => {
    write_edition(
      "e",
      ["Rent flat {"1 ".repeat(12)}", "Food tea - - - 9 10 10 10 10 10 11 11 12"],
      weights: ["2024-Q1 Rent=1", "2025-Q1 Rent=1 Food=1"],
    )
    write_file("e/aggregates.csv", groups_csv(["New Food"]))
    text = run_command("release e").stdout
    expect text.contains(
      "New: Annual averages\nPeriod  Index   Annual rate\n2026                   10.0\n\n"
    )
    expect not run_command("release e --csv").stdout.contains("group index")
  })
}

test "the CSV has a group's rate between averages, even if it has no levels" with scenarios {
  with_tool(() => {
    write_edition(
      "e",
      [
        "Rent flat 800 807 811 823 829 833 838 846 851 859 866 871",
        "Courses term - - - 500 510 515 531 533 547 547 562 569",
      ],
      based_on(2023),
      weights: ["2023-Q1 Rent=1", "2024-Q1 Rent=9 Courses=1"],
      first: "2023-Q1",
    )
    write_file("e/groups.csv", groups_csv(["Education Courses", "Housing Rent"]))
    write_file("e/aggregates.csv", groups_csv(["Services Rent Courses"]))
    expect run_command("release e --csv --from 2025-Q4")
      == CommandResult { stdout: printout("group_without_levels.csv") }
  })
}

test "a tie in a group's own rate withholds the release" with scenarios {
  with_tool(() => {
    write_edition("may", on_a_tie[..2] + ["Rent flat 400 400 400 420"])
    expect run_command("release may").exit_code == 0

    write_file("may/aggregates.csv", groups_csv(["Core Food"]))
    flag = "2024-Q4 group quarterly rate, Core: The figure 0.3 isn't settled."
    refused = run_command("release may")
    expect refused.exit_code == 3 and refused.stdout == "" and refused.stderr.starts_with(flag)
    expect refused.stderr.lines().size == 2 and not refused.stderr.contains("contributions")
    expect run_command("release may --allow-unsettled").stdout.contains(flag)
  })
}

test "either command refuses groups that don't fit the baskets" with scenarios {
  with_tool(() => {
    write_four_categories("a")
    write_file("a/groups.csv", groups_csv(["Housing Rent", "Food Bread Fruit"]))
    expect run_command("release a") == refusal(1, "a: groups.csv leaves out Power")

    write_file("a/groups.csv", groups_csv(["Housing Rent Power Rent", "Food Bread Fruit"]))
    expect run_command("release a")
      == refusal(1, "a/groups.csv: line 4: Rent is already in Housing")

    write_file("a/groups.csv", groups_csv(housing_and_food))
    write_four_categories("b")
    write_file("b/groups.csv", groups_csv(housing_and_food))
    write_file("b/aggregates.csv", groups_csv(["Core Bread Rnet"]))
    expect run_command("compare a b")
      == refusal(1, "b: aggregates.csv puts Rnet in Core, but no basket lists it")
  })
}
