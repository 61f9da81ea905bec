// Finds the figures that withhold a release.
import ./figure { Figure }
import ./label { Label, figures }
import ./period { Period }
import ./release { Release }
import ./sums { used_in_sums }

// The unsettled figures that matter, if the release is printed from `start`. One that's left out
// counts if a reader's sum for a printed figure uses it, since a wrong guess could lose a note.
pub fn doubts(release: Release, start: Period) -> Map<Label, Figure> {
  claim if figures(release) returns all {
    every label, figure in all {
      if label.period.is_from(start) { result.has(label) == not figure.is_settled }
    }
  }

  claim every label, figure in result {
    not figure.is_settled and figures(release).get(label) == figure
  }

  claim if figures(release) returns all {
    if used_in_sums(release, start) returns used {
      every label, figure in all {
        if not label.period.is_from(start) {
          result.has(label) == (not figure.is_settled and used.has(label))
        }
      }
    }
  }

  // The two early returns change no answer, and only save time. This one avoids listing the figures
  // in the usual case, where none is unsettled.
  if release.is_settled() { return Map() }

  unsettled = figures(release).filter((_, figure) => not figure.is_settled)

  // This one avoids listing the sums, which only matter for an unsettled figure that's left out.
  if unsettled.all((label, _) => label.period.is_from(start)) { return unsettled }

  used = used_in_sums(release, start)
  unsettled.filter((label, _) => label.period.is_from(start) or used.has(label))
}
