// Finds the figures that withhold a release.
import ./figure { Figure }
import ./label { Label, figures }
import ./notes { quoted_levels }
import ./period { Period }
import ./release { Release }

// The unsettled figures whose digits would go out, if the release is printed from `start`. One
// that's left out of the tables counts only if a note quotes it.
pub fn doubts(release: Release, start: Period) -> Map<Label, Figure> {
  claim if figures(release) returns all {
    every label, figure in all {
      if label.period.is_from(start) { result.has(label) == not figure.is_settled }
    }
  }

  claim every label, figure in result {
    not figure.is_settled and figures(release).get(label) == figure
  }

  claim every label, _ in result {
    label.period.is_from(start) or quoted_levels(release, start).has(label)
  }

  if release.is_settled() { return Map() }

  unsettled = figures(release).filter((_, figure) => not figure.is_settled)
  if unsettled.all((label, _) => label.period.is_from(start)) { return unsettled }

  quoted = quoted_levels(release, start)
  unsettled.filter((label, _) => label.period.is_from(start) or quoted.has(label))
}
