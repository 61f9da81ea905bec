// These go through `Chain.new`, which also finds a weighted category that lacks prices.
import ./chain { Chain }
import ./helpers { chain_of, problem }

fn from_january(prices: [Text], weights: [Text]) -> Chain { chain_of("2024-01", prices, weights) }

test "prices and weights have to fit each other" {
  expect problem(() => from_january(["Food tea 1 - 1"], ["2024-01 Food=1"]))
    == "Food has no prices for 2024-02"
  expect problem(() => from_january(["Food tea 1 1"], ["2024-01 Food=1 Rent=1"]))
    == "Rent has no prices for 2024-01"
  expect problem(() => from_january(["Food tea 1 -", "Food jam - 1"], ["2024-01 Food=1"]))
    == "no item of Food has a price in both 2024-01 and 2024-02"
  expect problem(() => from_january(["Food tea 1 1 -", "Food jam 1 - 1"], ["2024-01 Food=1"]))
    == "no item of Food has a price in both 2024-02 and 2024-03"
  expect problem(() => from_january(["Food tea 1", "Fod jam 1"], ["2024-01 Food=1"]))
    == "Fod has prices, but never has a weight"
  expect problem(() => from_january(["Food tea 1"], ["2024-Q1 Food=1"]))
    == "the prices are monthly, but some weights aren't"
  expect problem(() => from_january(["Food tea 1 1 1"], [each("2023-12 Food=1", "2024-03 Food=1")]))
    == "the first weights have to start with the prices, in 2024-01 or 2024-02"
}

test "only a price to join with may fall under a basket that leaves its category out" {
  (rent, next, is_accepted) = each(
    ("- - 1 1", "Rent=1", true),
    ("- - 1 1", "Rent=0", true),
    ("1 - 1 1", "Rent=1", true),  // No basket covers the first period.
    ("- 1 1 1", "Rent=1", false),
    ("- 1 - 1", "Rent=0", false),
    ("- - 1 -", "", false),
  )

  weights: List<Text> = ["2024-02 Food=1", "2024-04 Food=1 {next}", "2024-05 Rent=1"]
  found = problem(() => from_january(["Food tea 1 1 1 1", "Rent flat {rent}"], weights))
  expect found.starts_with(
    if is_accepted { "accepted" } else { "the weights from 2024-02 leave out Rent," }
  )
}

test "mistakes in the baskets are reported in a fixed order" {
  // The first basket is late in every row, which is passed over if there's a far-off one.
  (weights, reported) = each(
    ("2024-03 Food=1, 2024-Q4 Food=1", "the prices are monthly"),
    ("2024-03 Food=1", "the first weights have to start"),
    ("2024-03 Food=1, 2042-01 Food=1", "Rent has prices, but never"),
    ("2024-03 Food=1, 2042-01 Rent=1", "the weights from 2024-03 leave out Rent"),
    ("2024-03 Food=1 Rent=1, 2042-01 Rent=1", "the weights from 2042-01 start more than a year"),
  )

  rows = weights.split(',').map(row => Text(row))
  expect problem(() => from_january(["Food tea 1 1 1", "Rent flat 1 1 1"], rows))
    .starts_with(reported)
}
