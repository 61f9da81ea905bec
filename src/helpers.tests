// What the tests of several modules share.
import ./bounds { Bounds }
import ./chain { Chain }
import ./fraction { Fraction }
import ./grouping { GroupFiles }
import ./input { Invalid }
import ./period { Period }
import ./release { Release, Settings }

// Reads a decimal, which may have a minus sign.
pub fn number(text: Str) -> Fraction {
  size = Fraction.parse(text.trim_prefix("-")) else panic("a test's number is a decimal")
  if text.starts_with("-") { size.negated() } else { size }
}

pub fn ratio(numerator: Int, denominator: Int) -> Fraction {
  Fraction.whole(numerator).over(Fraction.whole(denominator))
}

pub fn between(low: Str, high: Str) -> Bounds { Bounds { low: number(low), high: number(high) } }

pub fn exact(value: Str) -> Bounds { between(value, value) }

pub fn when(text: Str) -> Period { Period.parse(text) else panic("a test's period is valid") }

// The words in which some input is refused, or else "accepted".
pub fn problem<T: Owned>(attempt: fn() -> T fails Invalid) -> Text {
  _ = attempt() catch e { return e.message }
  "accepted"
}

// Each row is a category, an item and its price in each period, or - where it has none.
pub fn prices_csv(first: Str, rows: [Text]) -> Text {
  var text = "period,category,item,price\n"
  for row in rows {
    words = row.words().list()
    for at, price in words[2..] {
      if price != "-" {
        text.add("{when(first).plus(at)},{words[0]},{words[1]},{price}\n")
      }
    }
  }

  text
}

// Each row is a basket, such as "2024-01 Food=3 Rent=1".
pub fn weights_csv(rows: [Text]) -> Text {
  var text = "from,category,weight\n"
  for row in rows {
    words = row.words().list()
    for weight in words[1..] { text.add("{words[0]},{weight.replace("=", ",")}\n") }
  }

  text
}

// Each row is a group and some of its categories, such as "Food Bread Fruit". An underscore stands
// for a space in the group's name.
pub fn groups_csv(rows: [Text]) -> Text {
  var text = "group,category\n"
  for row in rows {
    words = row.words().list()
    for category in words[1..] { text.add("{words[0].replace("_", " ")},{category}\n") }
  }

  text
}

pub fn chain_of(
  first: Str,
  prices: [Text],
  weights: [Text],
  precision: bounds.Precision = 40,
) -> Chain {
  Chain.new(
    input.read_prices(prices_csv(first, prices)),
    input.read_weights(weights_csv(weights)),
    precision,
  )
}

pub fn release_of(
  first: Str,
  prices: [Text],
  weights: [Text],
  settings: Settings,
  files: GroupFiles = GroupFiles {},
) -> Release {
  Release.new(
    input.read_prices(prices_csv(first, prices)),
    input.read_weights(weights_csv(weights)),
    settings,
    files,
  )
}
