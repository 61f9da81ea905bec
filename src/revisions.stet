// Explains why two editions publish different figures.
part proofs/revisions

import big
import ./bounds { Bounds, difference_is_bounded, product_is_bounded }
import ./breakdown { Breakdown }
import ./figure { Figure, round_exact, rounds_to }
import ./fraction { Fraction }
import ./input { Invalid }
import ./label { Label, Subject, figures, indexes }
import ./period { Period }
import ./rational { Rational }
import ./release { Index, Release }

// How many more decimals the parts of a difference have than its figures do.
const extra_decimals = 3

pub table Cause     | is_revision: Bool | title: Str {
  revision          | true              | "revision"
  revision_and_base | true              | "revision and new base year"
  small_revision    | true              | "small revision, mostly rounding"
  hidden_revision   | true              | "revision hidden by rounding"
  base              | false             | "new base year"
  rounding          | false             | "rounding"
  unsettled         | false             | "bounds too wide to tell"
  withdrawn         | false             | "withdrawn"
  added             | false             | "added"
  unchanged         | false             | "unchanged"
}

pub data Difference {
  earlier: Figure?,
  later: Figure?,
  cause: Cause,
  parts: Breakdown? = none,  // The published difference, as revision + base year + rounding.
}

// Where two editions' levels are taken to agree, so that they can be put on one base.
pub data Match {
  period: Period,
  is_fallback: Bool,  // Neither base year has a level in both, so it's their first shared period.
  to_earlier_base: Bounds,
}

pub data Comparison {
  matches: Map<Subject, Match>,  // The headline's comes first. With one base year, there are none.
  differences: Map<Label, Difference>,
}

pub fn compare(earlier: Release, later: Release) -> Comparison {
  if not earlier.periods.any(period => later.headline.levels.has(period)) {
    fail Invalid { message: "the editions have no period in common" }
  }

  matches = match_levels(earlier, later)
  earlier_figures = figures(earlier)
  later_figures = figures(later)

  var differences = Map<Label, Difference>()
  for label, was in earlier_figures {
    differences[label] = if later_figures.get(label) is some(now) {
      factor = matches.get(label.subject)?.to_earlier_base
      explain(was, now, if label.measure is :index { copy factor } else { none })
    } else {
      Difference { earlier: was, later: none, cause: :withdrawn }
    }
  }

  for label, now in later_figures {
    if not earlier_figures.has(label) {
      differences[label] = Difference { earlier: none, later: now, cause: :added }
    }
  }

  Comparison { matches, differences }
}

// If the base years differ, the headline and each group are matched on their own levels. A group
// has no match if it has none in common, and then there are none to restate.
fn match_levels(earlier: Release, later: Release) -> Map<Subject, Match> {
  var matches = Map<Subject, Match>()
  if earlier.settings.base_year == later.settings.base_year { return matches }

  // The earlier base year is the best choice, since a revision then has the size that it would have
  // had with no change of base. But the later edition may have dropped those years.
  base_years = [earlier.settings.base_year, later.settings.base_year].map(Period.whole_year)
  later_indexes = indexes(later)
  for subject, was in indexes(earlier) {
    now = later_indexes.get(subject) else continue
    found = first_match(was, now, base_years, is_fallback: false)
      else first_match(was, now, earlier.periods, is_fallback: true)
    if found is some(matched) { matches[subject] = matched }
  }

  matches
}

// Matches two indexes in the first of these periods that has a level in both.
fn first_match(was: Index, now: Index, periods: [Period], is_fallback: Bool) -> Match? {
  for period in periods {
    if was.levels.get(period) is some(before) and now.levels.get(period) is some(after) {
      return Match { period, is_fallback, to_earlier_base: before.unrounded.over(after.unrounded) }
    }
  }

  none
}

// How a figure differs between two editions. `restated` is the later one, on the earlier base.
data Gap {
  published: Fraction,
  restated: Bounds,
  revision: Bounds,
  rebasing: Bounds,
  rounding: Bounds,
}

fn Gap.new(earlier: Figure, later: Figure, to_earlier_base: Bounds?) -> Gap {
  restated = to_earlier_base.map(factor => later.unrounded.times(factor)) else later.unrounded
  revision = restated.minus(earlier.unrounded)
  rebasing = if to_earlier_base is none { Bounds.whole(0) } else { later.unrounded.minus(restated) }
  published = later.published().minus(earlier.published())
  rounding = Bounds.exactly(published).minus(later.unrounded.minus(earlier.unrounded))
  Gap { published, restated, revision, rebasing, rounding }
}

fn explain(earlier: Figure, later: Figure, to_earlier_base: Bounds?) -> Difference {
  claim if to_earlier_base is some(factor) {
    result.cause.is_revision == surely_differ(earlier.unrounded, later.unrounded.times(factor))
  } else {
    result.cause.is_revision == surely_differ(earlier.unrounded, later.unrounded)
  }

  claim if Gap(earlier, later, to_earlier_base) returns gap {
    result.parts is some(split)
      and split.parts.size == 3
      and split.parts[0].unrounded == gap.revision
      and split.parts[1].unrounded == gap.rebasing
      and split.parts[2].unrounded == gap.rounding
  }

  Gap { published, restated, revision, rebasing, rounding } = Gap(earlier, later, to_earlier_base)
  decimals = max(earlier.decimals, later.decimals) + extra_decimals
  evidence: Evidence = if surely_differ(earlier.unrounded, restated) {
    if reach(revision).compare(reach(rounding)) < 0 { :less_than_rounding } else { :revised }
  } else {
    if round_exact(reach(revision), decimals).units.is_zero() { :not_revised } else { :too_wide }
  }

  Difference {
    earlier,
    later,
    cause: cause(evidence, surely_differ(restated, later.unrounded), published.sign() != 0),
    parts: Breakdown.new(round_exact(published, decimals), [revision, rebasing, rounding]),
  }
}

// What the bounds show of a change in an unrounded figure, on one base.
type Evidence = revised | less_than_rounding | not_revised | too_wide

table cause(evidence: Evidence, is_rebased: Bool, digits_differ: Bool) -> Cause {
  :too_wide           | _     | _     => :unsettled
  :not_revised        | _     | false => :unchanged
  :not_revised        | true  | true  => :base
  :not_revised        | false | true  => :rounding
  _                   | true  | _     => :revision_and_base
  _                   | false | false => :hidden_revision
  :less_than_rounding | false | true  => :small_revision
  :revised            | false | true  => :revision
}

fn surely_differ(a: Bounds, b: Bounds) -> Bool {
  claim result or (a.low.value().at_most(b.high.value()) and b.low.value().at_most(a.high.value()))

  not (a.low.at_most(b.high) and b.low.at_most(a.high))
}

// How far from zero a value could be.
fn reach(value: Bounds) -> Fraction {
  claim result.value().negated().at_most(value.low.value())
    and value.high.value().at_most(result.value())

  if value.low.negated().at_most(value.high) { value.high } else { value.low.negated() }
}
