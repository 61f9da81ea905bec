// A headline rate and the contributions to it. With groups, those are rounded in two tiers: the
// groups' to the published headline, and then the categories' to their group's published one.
import ./bounds { Bounds, Precision }
import ./breakdown { Breakdown }
import ./figure { Figure }
import ./grouping { Grouping }

pub type Change {
  pub readonly headline: Breakdown,      // By group, or if there are none, by category.
  pub readonly groups: List<Breakdown>,  // Each by its categories.
}
  claim @groups.is_empty() or @groups.size == @headline.parts.size
  claim every at, group in @groups { group.total == @headline.parts[at] }

// `parts` has each category's contribution.
pub fn Change.new(
  rate: Figure,
  parts: [Bounds],
  grouping: Grouping,
  precision: Precision,
) -> Change {
  claim result.headline.total == rate and result.groups.size == grouping.groups.size

  // Each category is rounded in its own group's row.
  claim every at, group in grouping.groups {
    result.groups[at].parts.size == group.members.size and every member, category in group.members {
      result.groups[at].parts[member].unrounded == parts[category]
    }
  }

  if grouping.groups.is_empty() {
    return Change { headline: Breakdown.new(rate, parts), groups: [] }
  }

  by_group = grouping.groups.map(group => group.members.map(at => parts[at]))
  headline = Breakdown.new(rate, by_group.map(members => bounds.total(members, precision)))
  groups = List.filled_by(by_group.size, at => Breakdown.new(headline.parts[at], by_group[at]))
  Change { headline, groups }
}

// The contribution of the category at this position.
pub fn Change.of_category(self, at: Int, grouping: Grouping) -> read Figure {
  claim if @is_settled() { result.is_settled }

  if @groups.is_empty() { return @headline.parts[at] }
  seat = grouping.seat(at)
  @groups[seat.group].parts[seat.member]
}

pub fn Change.is_settled(self) -> Bool {
  @headline.is_settled() and @groups.all(group => group.is_settled())
}

// The published contributions add up at both levels, and an unsettled group has no settled
// category.
pub proof fn both_tiers_add_up(change: Change, at: Int) {
  require 0 <= at < change.groups.size
  claim change.groups[at].parts.sum(part => part.units.value())
    == change.groups[at].total.units.value()
  claim change.groups.sum(group => group.total.units.value()) == change.headline.total.units.value()
  claim every part in change.groups[at].parts {
    change.groups[at].total.is_settled or not part.is_settled
  }
}
