import ./helpers { when }

test "periods carry into the next year" {
  expect "{when("2024-11").through(when("2025-01"))}" == "[2024-11, 2024-12, 2025-01]"
  expect "{when("2025-Q1").plus(-1)}" == "2024-Q4"
  expect "{when("2024-12").year()}" == "2024"
  expect Period.whole_year(2024).split(:quarterly) == when("2024-Q1").through(when("2024-Q4"))
}

test "refuses what isn't a month or a quarter" {
  text =
    each("", "2024", "2024-1", "2024-00", "2024-13", "2024-Q5", "24-01", "2024-01-01", "+024-01")
  expect Period.parse(text) is none
}

test "a year goes with its last period" {
  year = Period.whole_year(2024)
  expect year.is_from(when(each("2023-12", "2024-01", "2024-12", "2024-Q4")))
  expect not year.is_from(when(each("2025-01", "2025-Q1")))
}
