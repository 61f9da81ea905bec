// Writes the editions that the tests in this folder run the commands on.
import server/scenarios { write_file }
import ../economy { Economy }
import ../helpers { groups_csv, prices_csv, weights_csv }
import ../release { Settings }

// The rows are as `prices_csv` and `weights_csv` take them, and the prices start in `first`.
pub fn write_edition(
  folder: Str,
  prices: [Text],
  settings: Str = `{"base_year": 2024}`,
  weights: [Text] = ["2024-Q1 Food=1 Rent=1"],
  first: Str = "2024-Q1",
) {
  write_file("{folder}/prices.csv", prices_csv(first, prices))
  write_file("{folder}/weights.csv", weights_csv(weights))
  write_file("{folder}/settings.json", settings)
}

pub fn based_on(year: Int) -> Text { "\{\"base_year\": {year}}" }

pub fn write_economy(folder: Str, economy: Economy, settings: Settings) {
  for name, text in economy.files(settings) { write_file("{folder}/{name}", text) }
}

// The basket costs 99.64, 99.96, 100.16, 100.24 and 102, and the first four average 100.
pub const rising: List<Text> = [
  "Food tea 99.64 99.98 100.28 100.34 103",
  "Rent flat 99.64 99.94 100.04 100.14 101",
]

// Food's index is the square root of 2 when every price rises by exactly 0.25%.
pub const on_a_tie: List<Text> = [
  "Food tea 200 400 400 401",
  "Food jam 400 400 400 401",
  "Rent flat 400 400 400 401",
]

pub fn write_four_categories(folder: Str) {
  write_edition(
    folder,
    [
      "Bread loaf 1.40 1.43 1.47 1.46 1.52",
      "Rent flat 800 807 811 823 829",
      "Fruit apples 2.10 2.25 - 2.19 2.31",
      "Fruit pears 2.60 2.55 2.71 2.74 2.80",
      "Power kWh 0.280 0.271 0.276 0.293 0.301",
    ],
    weights: [
      "2024-Q1 Bread=14 Rent=52 Fruit=11 Power=23",
      "2025-Q1 Bread=15 Rent=54 Fruit=12 Power=19",
    ],
  )
}

pub const housing_and_food: List<Text> = ["Housing Power Rent", "Food Bread Fruit"]

// The edition in examples/may, whose last row is the bus fare for 2025-Q1.
pub fn write_may(last_fare: Str) {
  write_edition(
    "e",
    [
      "Food bread 1.39 1.42 1.45 1.45 1.49 1.52 1.52 1.55 1.59",
      "Food milk 1.15 1.19 1.19 1.22 1.20 1.20 1.25 1.25 1.27",
      "Housing rent 820 825 835 842 850 861 870 878 890",
      "Housing electricity 0.285 0.285 0.279 0.291 0.296 0.288 0.288 0.301 0.305",
      "Transport petrol 1.479 1.452 1.508 1.531 1.467 1.493 1.449 1.421 1.438",
      "Transport bus 2.00 2.00 2.00 2.00 2.10 2.10 2.10 2.10 {last_fare}",
    ],
    weights: [
      "2023-Q1 Food=310 Housing=450 Transport=240",
      "2024-Q1 Food=325 Housing=455 Transport=220",
      "2025-Q1 Food=318 Housing=470 Transport=212",
    ],
    first: "2023-Q1",
  )
  write_file("e/groups.csv", groups_csv(["Household Food Housing", "Transport Transport"]))
  write_file("e/aggregates.csv", groups_csv(["Core Housing Transport"]))
}
