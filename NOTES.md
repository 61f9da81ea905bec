# Notes

## Open questions for the owner
None.

## Rules that must always hold
1. The true value of every figure lies between its bounds.
2. A published digit is the one that the true value gives, or else it's flagged before release.
3. Published contributions add up exactly to the published headline change. With groups, that goes for
   both levels: categories to their group, and groups to the headline.
4. Changing the base year never changes a rate or a contribution, a group's included, and is never
   reported as a revision of a group's index.
5. Wherever a reader who works from the rounded figures would get another answer, a note says so.
   The sums that count are listed below.
6. A real revision is never passed off as rounding or a new base year, nor the other way round. Where
   levels have to be matched in a single period, that can't be told, so `compare` warns of it.
7. If a category stays weighted, has the same items priced in two periods, and no others between, its
   change between them is the geometric average of those items' price changes, whatever went missing.
8. Adding a later period's prices never changes an earlier period's figure. A category that joins may
   move a flagged guess, but not its bounds.
9. No category that still has prices leaves the index unless a weight of zero says so.
10. Grouping never changes the headline's figures, and a group's own levels and rates never depend on
    prices or weights outside it.
11. With `--from`, a printed figure has the same digits as in the full release, and has a note just
    when it has one there. From the edition's first period, it prints exactly the full release.
12. No contribution is ever named as a rate.
13. No release goes out in silence when half of a weighted category's prices have just gone missing.
14. Unless unsettled figures are allowed, a bulletin has every note that a reader with the true earlier
    digits needs.

## Other rules
- Weights are spending shares at the link period, which is the one before they take over. They're
  already price-updated, so they aren't adjusted.
- The first weights start in the first or second period of the prices. Weights that start up to a
  year after the last price wait, and change nothing.
- A basket that starts later than that is named even if it leaves the first prices without weights.
  Of several, the earliest is named.
- A category that a basket leaves out, or gives a weight of zero, needs no prices and contributes
  nothing while that basket lasts. Any other needs prices from the link period on, with an item that
  has real prices in both each period and the next.
- A category that was left out or had a weight of zero starts afresh when it gets a weight: prices
  before that link period are forgotten.
- Imputing adds no mark or note, and has no setting.
- The warnings of lost prices come before the release, in the order of the last period's basket. A new
  item doesn't make up for a lost one, and a release that's withheld or refused has no warnings.
- An exact tie may be unsettled once a price has caught up, as it may after any uneven price change.
- A category that has prices but is in no basket is refused, since it's probably misspelled. So are a
  price of zero and a repeated row.
- The refusal of a basket that leaves out a category names both, and says that a weight of zero drops
  a category on purpose. Of several, it names one. If the first weights start in the second period, no
  basket covers the first, so a price there isn't held against any.
- Names are compared exactly, apart from the spaces around them. Extra columns are ignored, unless
  two have the same name. That's refused, and so is an unknown setting. Decimals go from 0 to 100,
  and the precision from 1 to 1,000.
- An edition's files have to be UTF-8, and can't be links that lead out of its folder.
- Only a complete year has an average or can be the base year. The rate between two averages has no
  contributions.
- Categories are shown in the order that the baskets first list them. Of two contributions with the
  same remainder, the earlier is rounded toward plus infinity.
- An unsettled digit goes out only on request, and marked.
- If a headline is unsettled, so are its contributions. An unsettled level or rate shows the digits
  of its upper bound if they're above zero, and otherwise those of its lower bound.
- The reader's sums that need a note are a rate from two levels, a level from an earlier one and the
  rate between them, an annual rate compounded from monthly or quarterly ones, a year's average of
  its levels, and a year's rate from the totals of two years' levels. The note goes on the figure
  that the reader misses. Sums that work back from a later level, or carry a level through several
  rates, need none.
- A contribution that was moved to make its row add up has a note too. If the bounds can't tell
  whether it was, the note says it may have been.
- A note gives the value behind a figure to three more decimals, or to as many more as it takes to
  keep it off a tie that it's just short of. If the bounds can't settle those decimals they get a `?`,
  which doesn't hold up the release.
- `compare` works both editions out again from their folders. Its text only counts the figures that
  are unchanged, added, or revised with the same digits on the same base, and its CSV lists them
  all. It exits with 0 whatever it finds.
- A revision is measured on the earlier base. So if the base years differ, the levels are matched in
  the earlier edition's base year. If one edition lacks that, it's the later's base year, or failing
  that, the first period that they share. The warning of that names the headline's period if it was
  matched so, and otherwise the first such group and its period.
- A price that's revised in the base year revises every level, since each is measured against it.
  If the base years differ, that goes for the year in which the levels are matched, and not the other.
  So a price that's corrected in the new base year doesn't revise the levels before it, since on the
  old base they're unchanged.
- No revision is too small to count. Any change that the bounds can show in an unrounded figure is
  one, once both editions are on one base.
- Overlapping bounds count as no revision only if any revision that they could hide would round to
  zero at three more decimals than are published. Otherwise they're "too wide to tell".

### Printing from a period
- An unsettled figure that's left out withholds the release, and is listed as in doubt, just when a
  reader's sum for a printed figure uses it, whether or not a note results. A sum that needs an absent
  figure uses none, and no sum uses a contribution.
- With `--allow-unsettled`, the sums go by the digits that the full release prints. A note that quotes
  an unsettled level that's left out gives it a `?`, since the cell that would flag it is gone. That's
  the only way in which a note differs from the full release's.
- PERIOD can't have spaces around it. If the edition has a mistake too, that's what is reported.

### Groups
- A category that groups.csv leaves out or has twice is refused. So are a category that's in no basket,
  a repeated row, and a group that's named in both files. The refusal names it, or of several, one.
- A groups.csv with no rows leaves every category out. An aggregates.csv with no rows names no sets.
  Either file counts as absent only if it's missing, or is a link to a missing file in the folder.
- A group may share a category's name. An aggregate is treated as a group, but has no contributions.
- While a basket gives a group no weight, it contributes zero and has no change of its own. A rate,
  even between two averages, is given just when both its ends are in one stretch, with or without levels.
- A reader's sum that needs an absent figure needs no note.
- A category is waiting if only baskets that wait list it, and a group of such categories isn't shown.
  One that a basket has listed with a weight of zero isn't waiting, so its group shows contributions.
- Groups come in the order that their file first names them, aggregates last, and that order breaks a
  tie between their contributions. Inside a group, categories keep the baskets' order.
- If a group's contribution is unsettled, so are its categories'.
- `compare` pairs groups by name, whichever file names them. If the base years differ, each group is
  matched on its own levels, with the headline's fallbacks. If it has levels in no period of both
  editions, they're just withdrawn or added. The closing line speaks only of the headline.
- Moving a category revises the groups' figures that it changes, and never its own contribution, whose
  new digits are rounding.
