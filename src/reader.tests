// Someone who does each sum with the model's published figures, for the headline and each group.
import ./economy { Economy }
import ./model { Name, Truth }
import ./real { Real }

pub data Reader {
  truths: Map<Name, Truth>,
  group: Text? = none,
  remarks: Map<Name, Text> = Map(),
  inputs: Map<Name, Set<Name>> = Map(),  // What the sums for each figure were done with.
}

pub fn Reader.new(economy: Economy, take truths: Map<Name, Truth>, base_year: Int) -> Reader {
  var reader = Reader { truths }
  reader.check_all(economy, base_year)
  for (group, members) in economy.groups_and_aggregates() {
    reader.group = group
    for stretch in economy.stretches(members) { reader.check_all(stretch, base_year) }
  }

  reader
}

fn Reader.name(self, period: Str, measure: Str) -> Name {
  name = Name { period, measure }
  if @group is some(group) { name.in_group(group) } else { name }
}

fn Reader.figure(self, period: Str, measure: Str) -> Truth {
  @truths.get(@name(period, measure)) else panic("a reader only uses published figures")
}

fn Reader.use(edit self, period: Str, measure: Str, input_periods: [Text], input_measure: Str) {
  names = input_periods.map(input => @name(input, input_measure))
  @inputs.get_or_insert(@name(period, measure), Set()).extend(names)
}

fn Reader.remark(edit self, period: Str, measure: Str, finding: Str) {
  @remarks.get_or_insert(@name(period, measure), "").add(" The published {finding}.")
}

fn Reader.check(edit self, period: Str, measure: Str, answer: Real, how: Str) {
  figure = @figure(period, measure)
  digits = answer.digits(figure.decimals)
  if digits != figure.digits() { @remark(period, measure, "{how} {digits}") }
}

// Two levels and the rate between them. The later level and the rate each follow from the others.
fn Reader.check_change(edit self, from: Str, to: Str, measure: Str) {
  before = @figure(from, "index")
  after = @figure(to, "index")
  rate = @figure(to, measure)
  @use(to, "index", [from], "index")
  @use(to, "index", [to], measure)
  @use(to, measure, [from, to], "index")
  raised = before.published.plus(before.published.times(rate.published).over(Real(100)))
  @check(to, "index", raised, "{measure}, {rate.digits()} on {before.digits()}, gives")

  if before.published.sign() == 0 {
    @remark(to, measure, "index for {from} is {before.digits()}, so it gives no rate")
    return
  }

  how = "index, {before.digits()} to {after.digits()}, gives"
  @check(to, measure, model.rate(before.published, after.published), how)
}

// The economy is the whole edition, or one of a group's stretches.
fn Reader.check_all(edit self, economy: Economy, base_year: Int) {
  short = model.short_rate(economy)
  frequency = short.trim_suffix(" rate")
  base = (base_year - 2020) * economy.per_year
  has_levels = economy.first <= base and base + economy.per_year - 1 <= economy.last
  var averages = List<Real>()
  for at in economy.first + 1..=economy.last {
    period = economy.period_name(at)
    past_year = List.filled_by(economy.per_year, back => economy.period_name(at - back))
    if has_levels { @check_change(past_year[1], period, short) }

    if at - economy.per_year >= economy.first {
      if has_levels {
        @check_change(economy.period_name(at - economy.per_year), period, "annual rate")
      }

      var grown = Real(100)
      for step in past_year {
        grown = grown.plus(grown.times(@figure(step, short).published).over(Real(100)))
      }

      @use(period, "annual rate", past_year, short)
      @check(period, "annual rate", grown.minus(Real(100)), "{frequency} rates compound to")
    }

    ends_year = (at + 1) % economy.per_year == 0 and at + 1 - economy.per_year >= economy.first
    if has_levels and ends_year {
      average = real.mean(past_year.map(step => @figure(step, "index").published))
      @check(period[..4], "index", average, "{frequency} levels average")
      @use(period[..4], "index", past_year, "index")
      averages.push(average)
    }
  }

  if averages.size < 2 { return }
  @check_change("2020", "2021", "annual rate")
  both_years = List.filled_by(2 * economy.per_year, at => economy.period_name(at))
  @use("2021", "annual rate", both_years, "index")
  if averages[0].sign() > 0 {
    how = "{frequency} levels, totaled for each year, give"
    @check("2021", "annual rate", model.rate(averages[0], averages[1]), how)
  }
}
