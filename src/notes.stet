// Does the sums that a reader would do with the rounded figures, and notes each that comes out
// differently.
import ./bounds { Precision }
import ./figure { Figure, decimal_text, round, round_exact, rounds_to }
import ./fraction { Fraction }
import ./label { Label, Measure, Subject, figures }
import ./period { Frequency, Period }
import ./release { Release }

// How many more decimals a note shows than the tables do, at least.
const extra_decimals = 3

// One subject's published figures, for a reader to work from. A sum that needs an absent one can't
// be done, and so needs no note.
type Worksheet { published: read Map<Label, Figure>, subject: Subject, frequency: Frequency }

// A sentence of a note. If it quotes an earlier level, those digits go between `text` and `rest`.
data Remark { text: Text, level: Label? = none, rest: Text = "" }

// Only the figures from `start` on that need a note have an entry. Readers have the earlier ones
// too, so a sum may use any.
pub fn notes(release: Release, start: Period) -> Map<Label, Text> {
  claim every label, figure in figures(release) {
    if label.period.is_from(start) { figure.is_settled or result.has(label) }
  }

  claim every label, _ in result { figures(release).has(label) and label.period.is_from(start) }
  claim every label, figure in figures(release) {
    if label.period.is_from(start) and figure.is_settled {
      result.has(label)
        == not remarks(figures(release), release.frequency, label, figure).is_empty()
    }
  }

  published = figures(release)
  var by_label = Map<Label, Text>()
  for label, figure in published {
    invariant every noted, _ in by_label { not _rest.has(noted) }

    if not label.period.is_from(start) { continue }
    found = remarks(published, release.frequency, label, figure)
    if figure.is_settled and found.is_empty() { continue }
    sentences = found.map(remark => remark.sentence(published, start))
    by_label[label] =
      ([true_value(label, figure, release.settings.precision)] + sentences).join(" ")
  }

  by_label
}

// The earlier levels whose digits are in the notes from `start` on.
pub fn quoted_levels(release: Release, start: Period) -> Set<Label> {
  published = figures(release)
  var quoted = Set<Label>()
  for label, figure in published {
    if not label.period.is_from(start) { continue }
    quoted.extend(
      remarks(published, release.frequency, label, figure).filter_map(remark => remark.level)
    )
  }

  quoted
}

fn remarks(
  published: Map<Label, Figure>,
  frequency: Frequency,
  label: Label,
  figure: Figure,
) -> List<Remark> {
  Worksheet { published, subject: label.subject, frequency }.remarks_on(label, figure)
}

// A level that's left out has no cell to flag it in, so the note has to.
fn Remark.sentence(self, published: Map<Label, Figure>, start: Period) -> Text {
  label = @level else return @text
  level = published.get(label) else panic("a remark quotes a published level")
  digits = if label.period.is_from(start) { level.digits() } else { level.flagged_digits() }
  "{@text}{digits}{@rest}"
}

// Says what's known of the value behind a figure. It starts with a word, since a spreadsheet takes
// a note that starts with a minus sign for a formula.
pub fn true_value(label: Label, figure: Figure, precision: Precision) -> Text {
  if figure.is_settled {
    return "The figure {figure.digits()} stands for {in_more_detail(figure).flagged_digits()}."
  }

  decimals = max(figure.decimals + extra_decimals, precision)
  low = decimal_text(figure.unrounded.low, decimals, :floor)
  high = decimal_text(figure.unrounded.high, decimals, :ceiling)
  var text = "The figure {figure.digits()} isn't settled. "
  text += "The true value is between {low} and {high}."
  if label.is_contribution() {
    text += " Its rounding also depends on the headline and the other contributions."
  }

  text
}

fn in_more_detail(figure: Figure) -> Figure {
  claim result.unrounded == figure.unrounded and result.decimals > figure.decimals

  // A reader who rounds it gets the digits that the true value gives, if the bounds settle those.
  claim if round(figure.unrounded, figure.decimals) returns alone {
    if alone.is_settled {
      rounds_to(result.face_value(), alone.units.value(), figure.decimals)
    }
  }

  // A value that's just short of a tie can round onto it, and then needs more decimals.
  alone = round(figure.unrounded, figure.decimals)
  var decimals = figure.decimals + extra_decimals
  loop {
    detail = round(figure.unrounded, decimals)
    if not alone.is_settled or other_answer(alone, detail.published()) is none { return detail }
    decimals += 1
  }
}

// No sum uses a later period, so adding one never gives an old figure a note.
fn Worksheet.remarks_on(self, label: Label, figure: Figure) -> List<Remark> {
  period = label.period
  is_average = period.frequency is :annual
  year_before = period.plus(-period.frequency.per_year)
  found: List<Remark?> = match label.measure {
    _ if label.is_contribution() => [on_balancing(figure)]
    :index if is_average => [
      @on_averaging(period, figure),
      @on_applying(year_before, period, :annual_rate, figure),
    ]
    :index => [
      @on_applying(period.plus(-1), period, :short_rate, figure),
      @on_applying(year_before, period, :annual_rate, figure),
    ]
    :short_rate => [@on_dividing(period.plus(-1), period, figure)]
    :annual_rate if is_average => [
      @on_dividing(year_before, period, figure),
      @on_totaling(period, figure),
    ]
    :annual_rate => [@on_dividing(year_before, period, figure), @on_compounding(period, figure)]
  }

  found.filter_map(remark => remark)
}

// Rounds a reader's result as the figure is rounded, and returns its digits if they differ.
fn other_answer(figure: Figure, worked_out: Fraction) -> Text? {
  claim (result is none) == rounds_to(worked_out.value(), figure.units.value(), figure.decimals)

  answer = round_exact(worked_out, figure.decimals)
  if answer.units.compare(figure.units) == 0 { none } else { answer.digits() }
}

fn Worksheet.on_dividing(self, from: Period, to: Period, rate: Figure) -> Remark? {
  before = try @figure(from, :index)
  after = try @figure(to, :index)
  if before.units.is_zero() {
    return @quoting("The published index for {from} is ", from, ", so it gives no rate.")
  }

  answer = try other_answer(rate, as_rate(after.published().over(before.published())))
  @quoting("The published index, ", from, " to {after.digits()}, gives {answer}.")
}

fn Worksheet.on_applying(
  self,
  from: Period,
  to: Period,
  measure: Measure,
  after: Figure,
) -> Remark? {
  rate = try @figure(to, measure)
  before = try @figure(from, :index)
  answer = try other_answer(after, before.published().times(as_growth(rate.published())))
  name = Label { period: to, measure }.measure_name()
  @quoting("The published {name}, {rate.digits()} on ", from, ", gives {answer}.")
}

fn Worksheet.quoting(self, text: Str, period: Period, rest: Str) -> Remark {
  Remark { text, level: Label { period, measure: :index, subject: @subject }, rest }
}

fn Worksheet.on_compounding(self, last: Period, rate: Figure) -> Remark? {
  var growth = Fraction.whole(1)
  for period in last.plus(1 - @frequency.per_year).through(last) {
    growth = growth.times(as_growth((try @figure(period, :short_rate)).published()))
  }

  answer = try other_answer(rate, as_rate(growth))
  Remark { text: "The published {@frequency.name} rates compound to {answer}." }
}

fn Worksheet.on_averaging(self, year: Period, average: Figure) -> Remark? {
  total = try @total_of_levels(year)
  answer = try other_answer(average, total.over(Fraction.whole(@frequency.per_year)))
  Remark { text: "The published {@frequency.name} levels average {answer}." }
}

fn Worksheet.on_totaling(self, year: Period, rate: Figure) -> Remark? {
  before = try @total_of_levels(year.plus(-1))
  after = try @total_of_levels(year)
  if before.sign() == 0 { return none }  // Its average is zero too, which `on_dividing` notes.

  answer = try other_answer(rate, as_rate(after.over(before)))
  Remark { text: "The published {@frequency.name} levels, totaled for each year, give {answer}." }
}

fn on_balancing(contribution: Figure) -> Remark? {
  alone = round(contribution.unrounded, contribution.decimals)
  if not alone.is_settled {
    return Remark { text: "It may have been moved, so that the contributions add up." }
  }

  if alone.units == contribution.units { return none }
  Remark { text: "It's moved from {alone.digits()}, so that the contributions add up." }
}

fn Worksheet.figure(self, period: Period, measure: Measure) -> read Figure? {
  @published.get(Label { period, measure, subject: @subject })
}

fn Worksheet.total_of_levels(self, year: Period) -> Fraction? {
  var sum = Fraction.whole(0)
  for period in year.split(@frequency) { sum = sum.plus((try @figure(period, :index)).published()) }
  sum
}

fn as_rate(growth: Fraction) -> Fraction {
  growth.minus(Fraction.whole(1)).times(Fraction.whole(100))
}

fn as_growth(rate: Fraction) -> Fraction { rate.over(Fraction.whole(100)).plus(Fraction.whole(1)) }

pub proof fn start_changes_no_mark(release: Release, a: Period, b: Period) {
  claim if figures(release) returns all {
    if notes(release, a) returns one {
      if notes(release, b) returns other {
        every label, _ in all {
          if label.period.is_from(a) and label.period.is_from(b) {
            one.has(label) == other.has(label)
          }
        }
      }
    }
  }
}
