import ./helpers { between, exact, ratio }

fn break_down(parts: [Bounds]) -> Breakdown {
  Breakdown.new(figure.round(bounds.total(parts, 40), 1), parts)
}

fn Breakdown.equation(self) -> Text {
  "{@parts.map(part => part.flagged_digits()).join(" + ")} = {@total.flagged_digits()}"
}

test "the parts nearest to a tie are the ones that move" {
  expect break_down([exact("0.13"), exact("0.14"), exact("0.12")]).equation()
    == "0.1 + 0.2 + 0.1 = 0.4"
  expect break_down([exact("0.17"), exact("0.16"), exact("0.18")]).equation()
    == "0.2 + 0.1 + 0.2 = 0.5"
  expect break_down([exact("-0.34"), exact("0"), exact("0.17")]).equation()
    == "-0.4 + 0.0 + 0.2 = -0.2"
}

test "an exact tie goes to the earlier part" {
  expect break_down([exact("0.13"), exact("0.13")]).equation() == "0.2 + 0.1 = 0.3"
}

test "parts whose order the bounds can't settle are flagged, and no others" {
  close = between("0.1299", "0.1301")
  expect break_down([close, exact("1"), close]).equation() == "0.2? + 1.0 + 0.1? = 1.3"
}

test "a part that may be either side of a round number is still settled" {
  expect break_down([between("-0.001", "0.001"), exact("0.14")]).equation() == "0.0 + 0.1 = 0.1"
}

test "an unsettled total unsettles its parts" {
  expect break_down([between("0.149", "0.151"), exact("1")]).equation() == "0.2? + 1.0? = 1.2?"
  expect break_down([between("0", "1"), between("0", "1")]).equation() == "1.0? + 1.0? = 2.0?"
}

// Rounds hundredths to tenths, by giving each spare tenth to the first part that's furthest short.
fn plain_tenths(hundredths: [Int]) -> List<Int> {
  total = hundredths.sum().sign() * ((hundredths.sum().abs() + 5) / 10)
  var tenths = hundredths.map(value => value.floor_div(10))
  while tenths.sum() < total {
    var best = 0
    for at, value in hundredths {
      if value - 10 * tenths[at] > hundredths[best] - 10 * tenths[best] { best = at }
    }

    tenths[best] += 1
  }

  tenths
}

type Slack = Int where 0 <= it <= 3
data Part { hundredths: i8, below: Slack, above: Slack }

test "a settled part is what the true values give, and is within a unit of its own" (
  first: Part,
  others: List<Part>,
) {
  parts = [first] + others
  values = parts.map(part => Int(part.hundredths))
  found = Breakdown.new(
    figure.round_exact(ratio(values.sum(), 100), 1),
    parts.map(part => Bounds {
      low: ratio(part.hundredths - part.below, 100),
      high: ratio(part.hundredths + part.above, 100),
    }),
  )

  is_exact = parts.all(part => part.below == 0 and part.above == 0)
  for at, tenths in plain_tenths(values) {
    if is_exact { expect found.parts[at].is_settled }
    if found.parts[at].is_settled { expect found.parts[at].units.to_int() == tenths }
    expect (10 * tenths - values[at]).abs() < 10
  }
}
