import random
import ./figure
import ./helpers { chain_of, when }
import ./model
import ./real { Real }

fn shown(values: [Bounds]) -> Text {
  values.map(value => figure.round(value, 4).flagged_digits().without_trailing_zeros()).join(" ")
}

test "items are averaged geometrically, and categories by their weights" {
  chain = chain_of(
    "2024-01",
    ["Food tea 1 2", "Food jam 1 8", "Rent flat 5 5"],
    ["2024-01 Food=1 Rent=3"],
  )
  expect shown(chain.levels.values()) == "1 1.75"
}

test "new weights apply to the change into their first period, and contributions cross the link" {
  chain = chain_of(
    "2024-11",
    ["Food tea 10 12 18", "Rent flat 10 10 11"],
    ["2024-12 Food=1 Rent=1", "2025-01 Food=200 Rent=800"],
  )
  expect shown(chain.levels.values()) == "1 1.1 1.298"

  movement = chain.movement(when("2024-11"), when("2025-01"))
  expect shown([movement.rate] + movement.contributions) == "29.8 21 8.8"
}

test "an item that's replaced by a dearer one isn't a price rise" {
  chain = chain_of("2024-01", ["Food tea 1 1 - -", "Food jam - 50 50 55"], ["2024-01 Food=1"])
  expect shown(chain.levels.values()) == "1 1 1 1.1"
}

test "a category needs prices only while it has a weight, and future weights wait" {
  chain = chain_of(
    "2024-01",
    ["Coal sack 1 2 -", "Gas therm - 4 5"],
    ["2024-01 Coal=1 Gas=0", "2024-03 Gas=1", "2024-04 Solar=1"],
  )
  expect chain.categories == ["Coal", "Gas"]
  expect shown(chain.levels.values()) == "1 2 2.5"
}

test "prices that come back give exactly the level that they left" {
  chain = chain_of("2024-01", ["Food tea 1 2 1", "Food jam 3 3 3"], ["2024-01 Food=1"])
  expect chain.levels.values().map(level => level.is_exact()) == [true, false, true]
}

test "a tie is settled across a gap, if the same items are priced at both ends" {
  chain = chain_of(
    "2024-01",
    ["Food tea 2 1 - - 2.005", "Food jam 4 4 4 4 4.01", "Food egg 8 8 8 7 8.02"],
    ["2024-01 Food=1"],
  )
  expect figure.round(chain.movement(when("2024-01"), when("2024-05")).rate, 1).flagged_digits()
    == "0.3"
}

test "items that end up changed alike give an exact level, whatever came between" (seed: u32) {
  var rng = random.new(seed)
  months = rng.between(1, 9)
  rows = List.filled_by(rng.between(2, 5), item => {
    between = List.filled_by(months, _ => if item == 0 or rng.chance(0.6) {
      "{rng.between(1, 9)}"
    } else {
      "-"
    })

    "Food {item} {400 * (item + 1)} {between.join(" ")} {401 * (item + 1)}"
  })

  level = try chain_of("2024-01", rows, ["2024-01 Food=1"]).levels.values().last()
  expect level.is_exact() and shown([level]) == "1.0025"
}

test "a tie is settled if a price returns in line, even across a link that follows a root" {
  chain = chain_of(
    "2024-01",
    ["Food tea 1 2 - - 6.015", "Food jam 4 4 12 12 12.03"],
    ["2024-01 Food=1", each("2024-03 Food=1", "2024-04 Food=1", "2024-05 Food=1")],
  )
  expect figure.round(chain.movement(when("2024-04"), when("2024-05")).rate, 1).flagged_digits()
    == "0.3"
}

test "a fresh start remembers the link period's prices, and none before" {
  weights: List<Text> = ["2024-01 Food=1 Rent=0", "2024-03 Food=0 Rent=1", "2024-04 Food=1 Rent=0"]
  (tea, levels) = each(("1 1 1 - 4", "1 1 1 1 2"), ("1 1 - - 4", "1 1 1 1 1"))
  chain =
    chain_of("2024-01", ["Food tea {tea}", "Food jam 1 1 1 1 1", "Rent flat 1 1 1 1 1"], weights)
  expect shown(chain.levels.values()) == levels
}

test "thirty years of long gaps leave the bounds close, with new weights every month or never" {
  var rng = random.new(1)
  rows = List.filled_by(13, item => {
    cells = List.filled_by(360, month => if item == 12 or month % 12 == item {
      "{rng.between(90, 110)}"
    } else {
      "-"
    })

    "Rent {item} {cells.join(" ")}"
  })

  weights = List.filled_by(each(1, 360), month => "{when("1995-01").plus(month)} Rent=1")
  expect chain_of("1995-01", rows, weights).levels
    .all((_, level) => figure.round(level, 30).is_settled)
}

test "between two periods with the same items, it doesn't matter what went missing" (seed: u32) {
  var rng = random.new(seed)
  first = when("2024-01")
  from = rng.below(6)
  to = from + rng.between(1, 18)
  items = rng.between(1, 5)
  matched = List.filled_by(to + 2, _ => rng.below(items))  // Each step needs one such item.

  // Two more items have prices, but only before the span.
  var rows = List<Text>(), ratios = List<Real>()
  for item in 0..items + 2 {
    prices = List.filled_by(to + 1, _ => rng.between(1, 999))
    cells = List.filled_by(to + 1, at => {
      is_needed = at == from or at == to or matched[at..at + 2].has(item)
      if (item < items or at < from) and (is_needed or rng.chance(0.4)) {
        "{prices[at]}"
      } else {
        "-"
      }
    })

    rows.push("Food {item} {cells.join(" ")}")
    if item < items { ratios.push(Real(prices[to]).over(Real(prices[from]))) }
  }

  starts = first.through(first.plus(to)).filter(period => period == first or rng.chance(0.2))
  chain = chain_of("{first}", rows, starts.map(period => "{period} Food={rng.between(1, 9)}"))
  found = chain.movement(first.plus(from), first.plus(to)).rate
  truth = model.rate(Real(1), real.geometric_mean(ratios))
  expect figure.round(found, 25).flagged_digits() == truth.digits(25)
}

test "only a complete year has an average" {
  chain = chain_of("2023-Q4", ["Food tea 1 2 3 4 5 6"], ["2023-Q4 Food=1"])
  expect shown(chain.levels.values()) == "1 2 3 4 5 6 3.5"
}

test "a group's stretch runs from the link where it gets weight to the last period that has some" {
  chain = chain_of(
    "2024-01",
    ["Rent flat 1 2 3 4 5 6 7", "Coal sack 1 2 4 8 - - -", "Gas therm - - - - 5 6 9"],
    [
      "2024-01 Rent=1 Coal=1",
      "2024-03 Rent=1 Coal=0",
      "2024-04 Rent=1 Coal=1",
      "2024-05 Rent=1",
      "2024-06 Rent=1 Gas=1",
      "2024-07 Rent=0 Gas=2",
    ],
  )

  found = chain.stretches([1, 2]).map(
    stretch => "{stretch.periods.map(period => "{period}").join(" ")}: {shown(stretch.levels.values())}"
  )
  expect found
    == ["2024-01 2024-02: 1 2", "2024-03 2024-04: 1 2", "2024-05 2024-06 2024-07: 1 1.2 1.8"]
}

test "a stretch carries on when its weight passes from one category to another" {
  chain = chain_of(
    "2024-01",
    ["Coal sack 1 2 -", "Gas therm - 4 5", "Rent flat 1 9 3"],
    ["2024-01 Coal=1 Gas=0 Rent=1 Pets=0", "2024-03 Gas=1 Rent=1"],
  )
  expect chain.stretches([0, 1]).map(stretch => shown(stretch.levels.values())) == ["1 2 2.5"]
  expect chain.stretches([3]).is_empty()
}

test "the link period alone has a level" {
  expect shown(chain_of("2023-12", ["Food tea 1"], ["2024-01 Food=1"]).levels.values()) == "1"
}
