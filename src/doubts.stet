// Finds the figures that withhold a release.
import ./figure { Figure }
import ./label { Label, figures }
import ./notes { quoted_levels }
import ./period { Period }
import ./release { Release }

// The unsettled figures whose digits would go out, if the release is printed from `start`. One
// that's left out of the tables counts only if a note quotes it.
pub fn doubts(release: Release, start: Period) -> Map<Label, Figure> {
  if release.is_settled() { return Map() }

  unsettled = figures(release).filter((_, figure) => not figure.is_settled)
  if unsettled.all((label, _) => label.period.is_from(start)) { return unsettled }

  quoted = quoted_levels(release, start)
  unsettled.filter((label, _) => label.period.is_from(start) or quoted.has(label))
}
