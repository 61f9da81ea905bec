// Reads the tables of prices, weights and groups.
import csv
import unicode
import ./fraction { Fraction }
import ./period { Period }

// A mistake in the input, in words for the person who has to mend it.
pub data Invalid { message: Text }

// The price of each item of one category, in one period.
pub type Quotes = Map<Text, Fraction>

pub type Prices {
  pub readonly first: Period,
  pub readonly last: Period,
  pub readonly by_category: Map<Text, Map<Period, Quotes>>,
}

// The weight of each category, from one period until the next basket takes over.
pub type Basket { pub readonly from: Period, pub readonly weights: Map<Text, Fraction> }

// Each group's categories. The groups are in the order that the file first names them.
pub type Memberships = Map<Text, Set<Text>>

pub fn read_prices(text: Str) -> Prices {
  var by_category = Map<Text, Map<Period, Quotes>>(), span: (Period, Period)? = none
  each_row(text, ["period", "category", "item", "price"], cells => {
    period = read_period(cells[0])
    category = read_name("category", cells[1])
    item = read_name("item", cells[2])
    price = read_number("price", cells[3])
    if price.sign() == 0 {
      fail Invalid { message: "a price can't be zero. If it's missing, leave the row out" }
    }

    (first, last) = span else (period, period)
    if period.frequency != first.frequency {
      fail Invalid { message: "months and quarters can't be mixed" }
    }

    span = (
      if period.ordinal < first.ordinal { period } else { first },
      if period.ordinal > last.ordinal { period } else { last },
    )

    edit quotes = by_category.get_or_insert(category, Map()).get_or_insert(period, Map())
    if quotes.has(item) {
      fail Invalid { message: "{item} already has a price for {period}" }
    }

    quotes[item] = price
  })

  (first, last) = span else fail Invalid { message: "there are no prices" }
  Prices { first, last, by_category }
}

// Returns the baskets in the order that they take over.
pub fn read_weights(text: Str) -> List<Basket> {
  var baskets = Map<Period, Basket>()
  each_row(text, ["from", "category", "weight"], cells => {
    from = read_period(cells[0])
    category = read_name("category", cells[1])
    edit basket = baskets.get_or_insert(from, Basket { from, weights: Map() })
    if basket.weights.has(category) {
      fail Invalid { message: "{category} already has a weight from {from}" }
    }

    basket.weights[category] = read_number("weight", cells[2])
  })

  if baskets.is_empty() { fail Invalid { message: "there are no weights" } }
  for from, basket in baskets {
    if basket.weights.all((_, weight) => weight.sign() == 0) {
      fail Invalid { message: "the weights from {from} are all zero" }
    }
  }

  baskets.values().sorted_by(basket => basket.from.ordinal)
}

pub fn read_groups(text: Str) -> Memberships {
  var groups = Map<Text, Set<Text>>()
  each_row(text, ["group", "category"], cells => {
    group = read_name("group", cells[0])
    category = read_name("category", cells[1])
    edit members = groups.get_or_insert(group, Set())
    if members.has(category) { fail Invalid { message: "{category} is already in {group}" } }
    members.add(category)
  })

  groups
}

// Passes on each row's cells in the order of `columns`, and adds its line number to a failure.
fn each_row(text: Str, columns: [Str], handle: fn([Text]) fails Invalid) {
  {
    var reader = csv.named_reader(text, ',')
    reader.rename_columns(name => name.trim().lower_ascii())
    positions = columns.map(name => {
      reader.names.find(name) else fail Invalid { message: "there's no column named {name}" }
    })

    while reader.next() {
      handle(positions.map(at => Text(unicode.trim(reader.row[at])))) catch e {
        fail Invalid { message: "line {reader.line}: {e.message}" }
      }
    }
  } catch csv.ParseError(e) {
    fail Invalid { message: "line {e.line}: {e.kind.message()}" }
  }
}

fn read_period(cell: Str) -> Period {
  Period.parse(cell)
    else fail Invalid { message: "expected a period such as 2025-03 or 2025-Q1, not '{cell}'" }
}

fn read_name(column: Str, cell: Str) -> Text {
  if cell.is_empty() { fail Invalid { message: "the {column} is blank" } }
  if cell.chars.any(char => char.is_unsafe_to_print()) {
    fail Invalid { message: "the {column} has a control character in it" }
  }

  cell
}

fn read_number(column: Str, cell: Str) -> Fraction {
  Fraction.parse(cell)
    else fail Invalid { message: "expected a {column} such as 12 or 3.49, not '{cell}'" }
}
