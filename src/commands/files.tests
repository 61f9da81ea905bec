// Reading an edition's files, and reporting what's wrong with them.
import server/scenarios { run_command, write_file }
import ../main { refusal, with_tool }
import ./editions { rising, write_edition, write_four_categories }

test "a mistake is reported with its file" with scenarios {
  with_tool(() => {
    expect run_command("release may") == refusal(2, "may/settings.json: no such file or folder")

    write_edition("may", ["Food tea 1 x"])
    expect run_command("release may/")
      == refusal(1, "may/prices.csv: line 3: expected a price such as 12 or 3.49, not 'x'")

    write_edition("may", ["Food tea 1 1"])
    expect run_command("release may") == refusal(1, "may: Rent has no prices for 2024-Q1")

    write_edition("may", rising, `{"base_year": 2024, "precision": 0}`)
    expect run_command("release may")
      == refusal(1, `may/settings.json: "precision": must be 1 to 1000`)

    write_edition("may", rising, `{"base_year": 2024, "decimals": 2}`)
    expect run_command("release may").exit_code == 1
  })
}

test "a file of groups that can't be read isn't taken to be absent" with scenarios {
  with_tool(() => {
    write_four_categories("a")
    write_file("a/{each("groups.csv", "aggregates.csv")}", [u8(0xff)])
    found = run_command("release a")
    expect found.exit_code == 2 and found.stdout == ""
  })
}
