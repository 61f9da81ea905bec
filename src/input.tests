import ./helpers { number, problem, when }

fn prices_in(rows: Str) -> Prices { read_prices("period,category,item,price\n{rows}") }

fn weights_in(rows: Str) -> List<Basket> { read_weights("from,category,weight\n{rows}") }

fn groups_in(rows: Str) -> Memberships { read_groups("group,category\n{rows}") }

test "reads a spreadsheet's prices, in any order" {
  prices = read_prices(
    "\u{feff}Item,Shop, Price,Period,Category\r\n"
      + "tea,A,2.50,2024-03,\"Food, drink\"\r\n\r\n"
      + " tea ,B, 2 ,2024-01,\"Food, drink\"\r\n"
  )
  expect (prices.first, prices.last) == (when("2024-01"), when("2024-03"))
  expect prices.by_category.get("Food, drink")?.get(when("2024-01"))?.get("tea") == number("2")
}

test "says what's wrong with the prices, and where" {
  expect problem(() => prices_in("")) == "there are no prices"
  expect problem(() => prices_in("Jan,Food,tea,1"))
    == "line 2: expected a period such as 2025-03 or 2025-Q1, not 'Jan'"
  expect problem(() => prices_in("2024-01,Food,tea,-1"))
    == "line 2: expected a price such as 12 or 3.49, not '-1'"
  expect problem(() => prices_in("2024-01,Food,tea,0.00"))
    == "line 2: a price can't be zero. If it's missing, leave the row out"
  expect problem(() => prices_in("2024-01,Food, ,1")) == "line 2: the item is blank"
  expect problem(() => prices_in("2024-01,\"Fo\nod\",tea,1"))
    == "line 2: the category has a control character in it"
  expect problem(() => prices_in("2024-01,Food,tea,1\n2024-01,Food,tea,1"))
    == "line 3: tea already has a price for 2024-01"
  expect problem(() => prices_in("2024-01,Food,tea,1\n2024-Q2,Food,tea,1"))
    == "line 3: months and quarters can't be mixed"
  expect problem(() => prices_in("2024-01,Food,tea,1,50")).starts_with("line 2")
  expect read_prices("period,category,item\n") fails Invalid {
    message: "there's no column named price",
  }
}

test "baskets are put in order" {
  baskets = read_weights("from,category,weight\n2025-01,Food,1\n2024-01,Rent,2\n2025-01,Rent,0")
  expect baskets.map(basket => basket.from) == [when("2024-01"), when("2025-01")]
  expect baskets[1].weights.keys() == ["Food", "Rent"]
}

test "says what's wrong with the weights" {
  expect problem(() => weights_in("")) == "there are no weights"
  expect problem(() => weights_in("2024-01,Food,0")) == "the weights from 2024-01 are all zero"
  expect problem(() => weights_in("2024-01,Food,"))
    == "line 2: expected a weight such as 12 or 3.49, not ''"
  expect problem(() => weights_in("2024-01,Food,1\n2024-01,Food,2"))
    == "line 3: Food already has a weight from 2024-01"
}

test "says what's wrong with the groups" {
  expect problem(() => groups_in("Food,Tea\nHome,Tea\n Food ,Tea"))
    == "line 4: Tea is already in Food"
  expect problem(() => groups_in(",Tea")) == "line 2: the group is blank"
  expect problem(() => groups_in("Food,")) == "line 2: the category is blank"
}
