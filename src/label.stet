// Names each figure of a release.
import ./change { Change }
import ./figure { Figure }
import ./period { Period }
import ./release { GroupIndex, Index, Release }

pub type Measure = index | short_rate | annual_rate

// Whose figure it is.
pub type Subject =
  | headline
  | category(Text)            // Its contribution to the headline's rate.
  | group(Text)               // A group's or an aggregate's own level or rate.
  | group_contribution(Text)  // A group's part of the headline's rate.

pub data Label { period: Period, measure: Measure, subject: Subject = :headline }

pub fn Label.is_contribution(self) -> Bool { @subject is :category(_) | :group_contribution(_) }

// What goes in the `category` column.
pub fn Label.subject_name(self) -> Str {
  match @subject {
    :headline => ""
    :category(name) | :group(name) | :group_contribution(name) => name
  }
}

pub fn Label.measure_name(self) -> Text {
  // Only the headline's or a group's own change is called a rate. A part of one is a contribution.
  claim result.ends_with("rate") == (@measure is not :index and @subject is :headline | :group(_))
  claim result.ends_with("contribution") == (@measure is not :index and @is_contribution())

  prefix = if @subject is :group(_) | :group_contribution(_) { "group " } else { "" }
  "{prefix}{@bare_measure_name()}"
}

// The same, but without saying that it's a group's.
pub fn Label.bare_measure_name(self) -> Text {
  kind = if @is_contribution() { "contribution" } else { "rate" }
  match @measure {
    :index => "index"
    :short_rate => "{@period.frequency.name} {kind}"
    :annual_rate => "annual {kind}"
  }
}

pub Label is Shown {
  fn text(self) -> Text {
    whole = "{@period} {@measure_name()}"
    if @subject is :headline { whole } else { "{whole}, {@subject_name()}" }
  }
}

// The headline's index, and then each group's and each aggregate's.
pub fn indexes(release: Release) -> Map<Subject, read Index> {
  var listed = Map<Subject, read Index>()
  listed[:headline] = release.headline
  for group in release.groups { listed[:group(group.name)] = group.index }
  for aggregate in release.aggregates { listed[:group(aggregate.name)] = aggregate.index }
  listed
}

pub spec fn are_settled(listed: Map<Label, Figure>) -> Bool {
  every _, figure in listed { figure.is_settled }
}

// Lists every figure, a period at a time.
pub fn figures(release: Release) -> Map<Label, Figure> {
  // The search for unsettled figures covers everything that's listed here.
  claim if release.is_settled() { are_settled(result) }

  var all = Map<Label, Figure>()
  for period, _ in release.headline.levels {
    add_headline(edit all, period, release)
    for at, group in release.groups {
      add_own(edit all, period, group)
      add_group_contributions(edit all, period, at, release)
    }

    for aggregate in release.aggregates { add_own(edit all, period, aggregate) }
  }

  all
}

// The figures that are printed, if the release starts at `start`.
pub fn figures_from(release: Release, start: Period) -> Map<Label, Figure> {
  claim every label, figure in result {
    label.period.is_from(start) and figures(release).get(label) == figure
  }

  claim every label, _ in figures(release) { result.has(label) == label.period.is_from(start) }

  var printed = figures(release)
  printed.retain((label, _) => label.period.is_from(start))
  printed
}

// Each of the headline's rates is followed by the categories' contributions to it.
fn add_headline(edit all: Map<Label, Figure>, period: Period, release: Release) {
  claim if are_settled(old all) and release.is_settled() { are_settled(all) }

  for measure in Measure.all {
    if own_figure(release.headline, period, measure) is some(figure) {
      all[Label { period, measure }] = figure
    }

    change = change_in(release, period, measure) else continue
    for at, category in release.categories {
      all[Label { period, measure, subject: :category(category) }] =
        change.of_category(at, release.grouping)
    }
  }
}

fn add_own(edit all: Map<Label, Figure>, period: Period, group: GroupIndex) {
  claim if are_settled(old all) and group.index.is_settled() { are_settled(all) }

  for measure in Measure.all {
    figure = own_figure(group.index, period, measure) else continue
    all[Label { period, measure, subject: :group(group.name) }] = figure
  }
}

fn add_group_contributions(
  edit all: Map<Label, Figure>,
  period: Period,
  at: Int,
  release: Release,
) {
  claim if are_settled(old all) and release.is_settled() { are_settled(all) }

  for measure in Measure.all {
    change = change_in(release, period, measure) else continue
    all[Label { period, measure, subject: :group_contribution(release.groups[at].name) }] =
      change.groups[at].total
  }
}

fn own_figure(index: Index, period: Period, measure: Measure) -> read Figure? {
  match measure {
    :index => index.levels.get(period)
    :short_rate => index.rates.short.get(period)
    :annual_rate => index.rates.annual.get(period)
  }
}

fn change_in(release: Release, period: Period, measure: Measure) -> read Change? {
  match measure {
    :index => none
    :short_rate => release.changes.short.get(period)
    :annual_rate => release.changes.annual.get(period)
  }
}
