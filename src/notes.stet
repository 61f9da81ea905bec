// Does the sums that a reader would do with the rounded figures, and notes each that comes out
// differently.
import ./figure { Figure, other_answer, round }
import ./fraction { Fraction }
import ./label { Label, figures }
import ./period { Frequency, Period }
import ./release { Release }
import ./true_value { true_value }

// A sum that a reader can do to check a figure, with the figures that it takes.
type Sum =
  | dividing(before: Label, after: Label)
  | applying(before: Label, rate: Label)
  | compounding(rates: List<Label>)
  | averaging(levels: List<Label>)
  | totaling(before: List<Label>, after: List<Label>)

// The published figures, for a reader to work from.
type Worksheet { published: read Map<Label, Figure>, frequency: Frequency }

// A sentence of a note. If it quotes an earlier level, those digits go between `text` and `rest`.
data Remark { text: Text, level: Label? = none, rest: Text = "" }

// Only the figures from `start` on that need a note have an entry. Readers have the earlier ones
// too, so a sum may use any.
pub fn notes(release: Release, start: Period) -> Map<Label, Text> {
  claim every label, figure in figures(release) {
    if label.period.is_from(start) { figure.is_settled or result.has(label) }
  }

  claim every label, _ in result { figures(release).has(label) and label.period.is_from(start) }
  claim every label, figure in figures(release) {
    if label.period.is_from(start) and figure.is_settled {
      result.has(label)
        == not remarks(figures(release), release.frequency, label, figure).is_empty()
    }
  }

  published = figures(release)
  var by_label = Map<Label, Text>()
  for label, figure in published {
    invariant every noted, _ in by_label { not _rest.has(noted) }

    if not label.period.is_from(start) { continue }
    found = remarks(published, release.frequency, label, figure)
    if figure.is_settled and found.is_empty() { continue }
    sentences = found.map(remark => remark.sentence(published, start))
    by_label[label] =
      ([true_value(label, figure, release.settings.precision)] + sentences).join(" ")
  }

  by_label
}

// The figures that a reader's sums for those from `start` on use, whether or not a note results.
pub fn used_in_sums(release: Release, start: Period) -> Set<Label> {
  published = figures(release)
  sheet = Worksheet { published, frequency: release.frequency }
  var used = Set<Label>()
  for label, _ in published {
    if not label.period.is_from(start) { continue }
    for sum in sheet.sums_for(label) { used.extend(sum.inputs()) }
  }

  used
}

fn remarks(
  published: Map<Label, Figure>,
  frequency: Frequency,
  label: Label,
  figure: Figure,
) -> List<Remark> {
  if label.is_contribution() { return [on_balancing(figure)].filter_map(remark => remark) }
  sheet = Worksheet { published, frequency }
  sheet.sums_for(label).filter_map(sum => sheet.remark_on(figure, sum))
}

// A level that's left out has no cell to flag it in, so the note has to.
fn Remark.sentence(self, published: Map<Label, Figure>, start: Period) -> Text {
  label = @level else return @text
  level = published.get(label) else panic("a remark quotes a published level")
  digits = if label.period.is_from(start) { level.digits() } else { level.flagged_digits() }
  "{@text}{digits}{@rest}"
}

// No sum uses a later period, so adding one never gives an old figure a note. A sum that needs an
// absent figure can't be done, and is left out.
fn Worksheet.sums_for(self, label: Label) -> List<Sum> {
  period = label.period
  is_average = period.frequency is :annual
  level = Label { ..label, measure: :index }
  short_rate = Label { ..label, measure: :short_rate }
  annual_rate = Label { ..label, measure: :annual_rate }
  previous = Label { ..level, period: period.plus(-1) }
  year_before = Label { ..level, period: period.plus(-period.frequency.per_year) }
  var sums: List<Sum> = match label.measure {
    _ if label.is_contribution() => []
    :index if is_average => [:averaging(@levels_of(level)), :applying(year_before, annual_rate)]
    :index => [:applying(previous, short_rate), :applying(year_before, annual_rate)]
    :short_rate => [:dividing(previous, level)]
    :annual_rate if is_average => [
      :dividing(year_before, level),
      :totaling(@levels_of(year_before), @levels_of(level)),
    ]
    :annual_rate => [
      :dividing(year_before, level),
      :compounding(in_periods(short_rate, year_before.period.plus(1).through(period))),
    ]
  }

  sums.retain(sum => sum.inputs().all(input => @published.has(input)))
  sums
}

// The months' or quarters' levels behind a year's average.
fn Worksheet.levels_of(self, average: Label) -> List<Label> {
  in_periods(average, average.period.split(@frequency))
}

fn in_periods(label: Label, periods: [Period]) -> List<Label> {
  periods.map(period => Label { ..label, period })
}

fn Sum.inputs(self) -> List<Label> {
  match self {
    :dividing(before, other) | :applying(before, other) => [before, other]
    :compounding(labels) | :averaging(labels) => labels
    :totaling(before, after) => before + after
  }
}

fn Worksheet.remark_on(self, figure: Figure, sum: Sum) -> Remark? {
  match sum {
    :dividing(before, after) => @on_dividing(before, after, figure)
    :applying(before, rate) => @on_applying(before, rate, figure)
    :compounding(rates) => @on_compounding(rates, figure)
    :averaging(levels) => @on_averaging(levels, figure)
    :totaling(before, after) => @on_totaling(before, after, figure)
  }
}

fn Worksheet.on_dividing(self, from: Label, to: Label, rate: Figure) -> Remark? {
  before = @figure(from)
  after = @figure(to)
  if before.units.is_zero() {
    return quoting("The published index for {from.period} is ", from, ", so it gives no rate.")
  }

  answer = try other_answer(rate, as_rate(after.published().over(before.published())))
  quoting("The published index, ", from, " to {after.digits()}, gives {answer}.")
}

fn Worksheet.on_applying(self, from: Label, change: Label, after: Figure) -> Remark? {
  rate = @figure(change)
  answer = try other_answer(after, @figure(from).published().times(as_growth(rate.published())))
  name = Label { ..change, subject: :headline }.measure_name()
  quoting("The published {name}, {rate.digits()} on ", from, ", gives {answer}.")
}

fn quoting(text: Str, level: Label, rest: Str) -> Remark { Remark { text, level, rest } }

fn Worksheet.on_compounding(self, steps: [Label], rate: Figure) -> Remark? {
  var growth = Fraction.whole(1)
  for step in steps { growth = growth.times(as_growth(@figure(step).published())) }

  answer = try other_answer(rate, as_rate(growth))
  Remark { text: "The published {@frequency.name} rates compound to {answer}." }
}

fn Worksheet.on_averaging(self, levels: [Label], average: Figure) -> Remark? {
  answer = try other_answer(average, @total(levels).over(Fraction.whole(@frequency.per_year)))
  Remark { text: "The published {@frequency.name} levels average {answer}." }
}

fn Worksheet.on_totaling(self, earlier: [Label], later: [Label], rate: Figure) -> Remark? {
  before = @total(earlier)
  after = @total(later)
  if before.sign() == 0 { return none }  // Its average is zero too, which `on_dividing` notes.

  answer = try other_answer(rate, as_rate(after.over(before)))
  Remark { text: "The published {@frequency.name} levels, totaled for each year, give {answer}." }
}

fn on_balancing(contribution: Figure) -> Remark? {
  alone = round(contribution.unrounded, contribution.decimals)
  if not alone.is_settled {
    return Remark { text: "It may have been moved, so that the contributions add up." }
  }

  if alone.units == contribution.units { return none }
  Remark { text: "It's moved from {alone.digits()}, so that the contributions add up." }
}

fn Worksheet.figure(self, input: Label) -> read Figure {
  @published.get(input) else panic("a sum is only done if its figures are published")
}

fn Worksheet.total(self, levels: [Label]) -> Fraction {
  var sum = Fraction.whole(0)
  for level in levels { sum = sum.plus(@figure(level).published()) }
  sum
}

fn as_rate(growth: Fraction) -> Fraction {
  growth.minus(Fraction.whole(1)).times(Fraction.whole(100))
}

fn as_growth(rate: Fraction) -> Fraction { rate.over(Fraction.whole(100)).plus(Fraction.whole(1)) }

pub proof fn start_changes_no_mark(release: Release, a: Period, b: Period) {
  claim if figures(release) returns all {
    if notes(release, a) returns one {
      if notes(release, b) returns other {
        every label, _ in all {
          if label.period.is_from(a) and label.period.is_from(b) {
            one.has(label) == other.has(label)
          }
        }
      }
    }
  }
}
