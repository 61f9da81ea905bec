// Reading an edition's files, and reporting what's wrong with them.
import server/scenarios { CommandResult, run_command, write_file }
import ../main { printout, refusal, with_tool }
import ./editions { based_on, rising, write_edition, write_four_categories }

// The columns and rows are in any order, and the names have quotes, accents and spaces around them.
test "a spreadsheet's export is read, with its byte order mark and its line ends" with scenarios {
  prices: List<Text> = [
    `Item,Shop, Price,Period,Category`,
    ` café ,High Street,3.10,2024-Q1,"Food, drink"`,
    ` café ,High Street,3.10,2024-Q2,"Food, drink"`,
    ` café ,High Street,3.25,2024-Q3,"Food, drink"`,
    ` café ,High Street,3.31,2024-Q4,"Food, drink"`,
    ` flat ,High Street,800,2024-Q1,"Rent"`,
    ` flat ,High Street,807,2024-Q2,"Rent"`,
    ` flat ,High Street,811,2024-Q3,"Rent"`,
    ` flat ,High Street,823,2024-Q4,"Rent"`,
    ` tea ,High Street,2.50,2024-Q1,"Food, drink"`,
    ` tea ,High Street,2.56,2024-Q2,"Food, drink"`,
    ` tea ,High Street,2.59,2024-Q4,"Food, drink"`,
    ` tea ,High Street,2.61,2024-Q3,"Food, drink"`,
  ]

  with_tool(() => {
    write_file("e/prices.csv", "\u{feff}{prices.join("\r\n")}\r\n")
    write_file(
      "e/weights.csv",
      "Category,Weight,From\r\nRent,0.65,2024-Q2\r\n\"Food, drink\",0.35,2024-Q2\r\n",
    )
    write_file("e/settings.json", based_on(2024))
    expect run_command("release e --csv") == CommandResult { stdout: printout("spreadsheet.csv") }
  })
}

test "a mistake is reported with its file" with scenarios {
  with_tool(() => {
    expect run_command("release may") == refusal(2, "may/settings.json: no such file or folder")

    write_edition("may", ["Food tea 1 x"])
    expect run_command("release may/")
      == refusal(1, "may/prices.csv: line 3: expected a price such as 12 or 3.49, not 'x'")

    write_edition("may", ["Food tea 1 1"])
    expect run_command("release may") == refusal(1, "may: Rent has no prices for 2024-Q1")

    write_edition("may", rising, `{"base_year": 2024, "precision": 0}`)
    expect run_command("release may")
      == refusal(1, `may/settings.json: "precision": must be 1 to 1000`)

    write_edition("may", rising, `{"base_year": 2024, "decimals": 2}`)
    expect run_command("release may").exit_code == 1
  })
}

test "a file of groups that can't be read isn't taken to be absent" with scenarios {
  with_tool(() => {
    write_four_categories("a")
    write_file("a/{each("groups.csv", "aggregates.csv")}", [u8(0xff)])
    found = run_command("release a")
    expect found.exit_code == 2 and found.stdout == ""
  })
}
