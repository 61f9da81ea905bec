// Names each figure of a release.
import ./change { Change }
import ./figure { Figure }
import ./period { Period }
import ./release { GroupIndex, Release }

pub type Measure = index | short_rate | annual_rate

// Whose figure it is.
pub type Subject =
  | headline
  | category(Text)            // Its contribution to the headline's rate.
  | group(Text)               // A group's or an aggregate's own level or rate.
  | group_contribution(Text)  // A group's part of the headline's rate.

pub data Label { period: Period, measure: Measure, subject: Subject = :headline }

pub fn Label.is_contribution(self) -> Bool { @subject is :category(_) | :group_contribution(_) }

// What goes in the `category` column.
pub fn Label.subject_name(self) -> Str {
  match @subject {
    :headline => ""
    :category(name) | :group(name) | :group_contribution(name) => name
  }
}

pub fn Label.measure_name(self) -> Text {
  // Only the headline's or a group's own change is called a rate. A part of one is a contribution.
  claim result.ends_with("rate") == (@measure is not :index and @subject is :headline | :group(_))
  claim result.ends_with("contribution") == (@measure is not :index and @is_contribution())

  prefix = if @subject is :group(_) | :group_contribution(_) { "group " } else { "" }
  kind = if @is_contribution() { "contribution" } else { "rate" }
  match @measure {
    :index => "{prefix}index"
    :short_rate => "{prefix}{@period.frequency.name} {kind}"
    :annual_rate => "{prefix}annual {kind}"
  }
}

pub Label is Shown {
  fn text(self) -> Text {
    whole = "{@period} {@measure_name()}"
    if @subject is :headline { whole } else { "{whole}, {@subject_name()}" }
  }
}

pub spec fn are_settled(listed: Map<Label, Figure>) -> Bool {
  every _, figure in listed { figure.is_settled }
}

// Lists every figure, a period at a time.
pub fn figures(release: Release) -> Map<Label, Figure> {
  // The search for unsettled figures covers everything that's listed here.
  claim if release.is_settled() { are_settled(result) }

  var all = Map<Label, Figure>()
  for period, level in release.levels {
    short = Label { period, measure: :short_rate }
    annual = Label { period, measure: :annual_rate }

    all[Label { period, measure: :index }] = level
    if release.rates.short.get(period) is some(change) {
      add_change(edit all, short, change, release)
    }

    if release.rates.annual.get(period) is some(change) {
      add_change(edit all, annual, change, release)
    }

    if release.rates.of_averages.get(period) is some(rate) { all[annual] = rate }
    for at, group in release.group_indexes {
      add_group(edit all, period, group)

      // Aggregates come after the groups, so they find no contribution.
      subject = Subject.group_contribution(group.name)
      if release.rates.short.get(period)?.groups.get(at) is some(row) {
        all[Label { ..short, subject }] = row.total
      }

      if release.rates.annual.get(period)?.groups.get(at) is some(row) {
        all[Label { ..annual, subject }] = row.total
      }
    }
  }

  all
}

// The figures that are printed, if the release starts at `start`.
pub fn figures_from(release: Release, start: Period) -> Map<Label, Figure> {
  claim every label, figure in result {
    label.period.is_from(start) and figures(release).get(label) == figure
  }

  claim every label, _ in figures(release) { result.has(label) == label.period.is_from(start) }

  var printed = figures(release)
  printed.retain((label, _) => label.period.is_from(start))
  printed
}

fn add_change(edit all: Map<Label, Figure>, headline: Label, change: Change, release: Release) {
  claim if are_settled(old all) and change.is_settled() { are_settled(all) }

  all[headline] = change.headline.total
  for at, category in release.categories {
    all[Label { ..headline, subject: :category(category) }] =
      change.of_category(at, release.grouping)
  }
}

fn add_group(edit all: Map<Label, Figure>, period: Period, group: GroupIndex) {
  claim if are_settled(old all) and group.is_settled() { are_settled(all) }

  index = Label { period, measure: :index, subject: :group(group.name) }
  if group.levels.get(period) is some(level) { all[index] = level }
  if group.rates.short.get(period) is some(rate) {
    all[Label { ..index, measure: :short_rate }] = rate
  }

  if group.rates.annual.get(period) is some(rate) {
    all[Label { ..index, measure: :annual_rate }] = rate
  }
}
