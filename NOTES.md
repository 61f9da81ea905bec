# Notes

## Open questions for the owner
SPEC.md is a brief, so each of these was decided without you.

- **Are the weights already price-updated?** They're taken as spending shares at the link period,
  which is the one before they take over. Weights from an earlier survey year aren't adjusted.
- **Should a missing price be imputed?** It isn't. An item counts toward a period's change only if
  it has a price in that period and the one before, so what its price did across a gap is left out.
- **May a release go out with an unsettled digit?** Only on request, and then the digit is marked.
- **How small can a real revision be?** Any change that the bounds can show in an unrounded figure
  counts, once both editions are on one base. There's no threshold below which it's called rounding.

## Rules that must always hold
1. The true value of every figure lies between its bounds.
2. A published digit is the one that the true value gives, or else it's flagged before release.
3. Published contributions add up exactly to the published headline change.
4. Changing the base year never changes a rate or a contribution.
5. Wherever a reader who works from the rounded figures would get another answer, a note says so.
6. A real revision is never passed off as rounding or a new base year, nor the other way round.
