# Notes

## Rules that must always hold
1. The true value of every figure lies between its bounds.
2. A published digit is the one that the true value gives. An unsettled one is flagged before release,
   and goes out only on request, and marked.
3. Published contributions add up exactly to the published headline change. With groups, that goes for
   both tiers: categories to their group, and groups to the headline.
4. Changing the base year never changes a rate or a contribution, a group's included.
5. Wherever a reader who works from the rounded figures would get another answer, a note says so. Unless
   unsettled figures are allowed, that goes for a bulletin's reader too, who has the true earlier digits.
6. A real revision is never passed off as rounding or a new base year, nor the other way round, for the
   headline or for a group. Where levels have to be matched in a single period, that can't be told, so
   `compare` warns of it.
7. If a category stays weighted, has the same items priced in two periods, and no others between, its
   change between them is the geometric average of those items' price changes, whatever went missing.
8. Adding a later period's prices never changes an earlier period's figure. A category that joins may
   move a flagged guess, but not its bounds.
9. No category that still has prices leaves the index unless a weight of zero says so.
10. Grouping never changes the headline's figures, and a group's own levels and rates never depend on
    prices or weights outside it.
11. With `--from`, a printed figure has the same digits as in the full release, and has a note just
    when it has one there. From the edition's first period, it prints exactly the full release.
12. No contribution is ever named as a rate.
13. No release goes out in silence when half of a weighted category's prices have just gone missing.

## Other rules
These are the ones that neither SPEC.md nor README.md gives.

### Reading an edition
- An edition's files have to be UTF-8, and can't be links that lead out of its folder.
- Names are compared exactly, apart from the spaces around them. Extra columns are ignored, unless two
  have the same name. That's refused, and so are a repeated row, a price of zero and an unknown setting.
- Decimals go from 0 to 100, and the precision from 1 to 1,000.
- Only a complete year has an average or can be the base year.

### Baskets
- Weights are spending shares at the link period. They're already price-updated, so they aren't adjusted.
- The first weights start in the first or second period of the prices. If it's the second, no basket
  covers the first, so a price there isn't held against any.
- A category that has prices but is in no basket is refused, since it's probably misspelled.
- A category that a basket leaves out, or gives a weight of zero, needs no prices and contributes
  nothing while that basket lasts. It starts afresh when it gets a weight: prices before that link
  period are forgotten. Any other needs prices from the link period on, with an item that has real
  prices in both each period and the next.
- The refusal of a basket that leaves out a category names both, and says that a weight of zero drops
  a category on purpose. Of several, it names one.
- A basket that waits changes nothing. One that would wait for more than a year is named even if it
  leaves the first prices without weights. Of several, the earliest is named.
- The warnings of lost prices come before the release, in the order of the last period's basket. A new
  item doesn't make up for a lost one, and a release that's withheld or refused has no warnings.

### Figures and notes
- Categories are shown in the order that the baskets first list them, inside a group too. Groups come in
  the order that their file first names them, aggregates last. Of two contributions with the same
  remainder, the earlier is rounded toward plus infinity.
- The rate between two averages has no contributions, and an imputed price gets no mark or note.
- If a headline is unsettled, so are its contributions. An unsettled level or rate shows the digits
  of its upper bound if they're above zero, and otherwise those of its lower bound.
- The reader's sums that need a note are a rate from two levels, a level from an earlier one and the
  rate between them, an annual rate compounded from monthly or quarterly ones, a year's average of
  its levels, and a year's rate from the totals of two years' levels. The note goes on the figure
  that the reader misses. Sums that work back from a later level, or carry a level through several
  rates, need none. A sum that needs an absent figure isn't done, so it gives no note and uses no figure.
- A contribution that was moved to make its row add up has a note too. If the bounds can't tell
  whether it was, the note says it may have been.
- A note gives the value behind a figure to three more decimals, or to as many more as it takes to
  keep it off a tie that it's just short of. If the bounds can't settle those decimals they get a `?`,
  which doesn't hold up the release.

### Printing from a period
- A sum uses its figures whether or not a note results, and no sum uses a contribution.
- The `?` on a quoted level that's left out is the only way in which a note differs from the full
  release's.
- PERIOD can't have spaces around it. If the edition has a mistake too, that's what is reported.

### Groups
- A category that's in either file but in no basket is refused, and so is a group that's named in both
  files. A refusal names the category or group, or of several, one. A group may share a category's name.
- A groups.csv with no rows leaves every category out. An aggregates.csv with no rows names no sets.
  A file that's there but can't be read isn't taken to be absent.
- While a basket gives a group no weight, it contributes zero and has no change of its own. A rate,
  even between two averages, is given just when both its ends are in one stretch, with or without levels.
- A category is waiting if only baskets that wait list it, and a group of such categories isn't shown.
  One that a basket has listed with a weight of zero isn't waiting, so its group shows contributions.

### Comparing editions
- `compare` works both editions out again from their folders. Its text only counts the figures that
  are unchanged, added, or revised with the same digits on the same base, and its CSV lists them
  all. It exits with 0 whatever it finds.
- A revision is measured on the earlier base. So if the base years differ, the levels are matched in
  the earlier edition's base year, or if one edition lacks that, in the later's. Groups are paired by
  name, whichever file names them, and each is matched in the same way on its own levels. If it has
  levels in no period of both editions, they're just withdrawn or added.
- The warning that levels were matched in the first shared period names the headline's period if it was
  matched so, and otherwise the first such group and its period.
- A price that's revised in the base year revises every level, since each is measured against it.
  If the base years differ, that goes for the year in which the levels are matched, and not the other.
  So a price that's corrected in the new base year doesn't revise the levels before it.
- No revision is too small to count. Any change that the bounds can show in an unrounded figure is
  one, once both editions are on one base. Overlapping bounds count as no revision only if any that they
  could hide would round to zero at three more decimals than are published. Otherwise they're "too wide
  to tell".
- Moving a category revises the groups' figures that it changes, and never its own contribution, whose
  new digits are rounding.
