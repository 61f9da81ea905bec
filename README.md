# cpi: a price index publication rounder

Builds a chained consumer price index from item prices and category weights, and rounds it for
publication. The tables carry a note wherever a reader of the rounded figures would get another
answer. It can publish groups of categories and core inflation, as examples/may does. It also compares
two editions, and tells real revisions from rounding and a new base year.

    stet build
    tmp/main release examples/april
    tmp/main release examples/may --from 2025-Q1
    tmp/main compare examples/april examples/may

Add `--csv` to either command for one row per figure. A note reads like this:

    2024-Q4 quarterly rate: The figure 1.3 stands for 1.3388. The published index, 103.4 to 104.8, gives 1.4.

A category's figures are its `monthly contribution` or `quarterly contribution`, and its `annual
contribution`. They're percentage points of the headline's rate, and not the change in its own prices.

## Printing only the latest periods
`release --from PERIOD` prints the figures of one of the edition's months or quarters and all later
ones, as text or CSV. A year's average and its rate go with its last period, so `--from 2024-12` prints
those for 2024, and `--from 2025-01` doesn't. Any other PERIOD, such as a bare year, exits with 2.

The index is still worked out from the whole edition, and each printed figure keeps its digits, its
mark and its note. A table with no rows is left out. An unsettled figure that's left out
withholds the release, and is listed as in doubt, just when a reader's sum for a printed figure uses
it, since a wrong guess at its digits could lose a note. Those sums reach back a year, or for the rate
between two years' averages, to the start of the earlier one. With `--allow-unsettled` they go by the
guess, and a note that quotes such a level gives it a `?`.

## An edition
An edition is a folder with three to five files. Periods are months (`2025-03`) or quarters (`2025-Q1`).

| File | What it holds |
|-|-|
| prices.csv | The columns `period`, `category`, `item` and `price`. Leave a missing price's row out. |
| weights.csv | The columns `from`, `category` and `weight`. The rows with one `from` are a whole basket, on any scale. Weights from 2025-01 are linked in 2024-12, and first apply to the change into January. |
| settings.json | `base_year`, whose average is 100. Optionally `index_decimals` (1), `rate_decimals` (1), and `precision` (40), the significant digits that the bounds keep. |
| groups.csv | Optional. The columns `group` and `category`. Each category that any basket lists, waiting or not, is in exactly one group. |
| aggregates.csv | Optional. The same columns, for sets such as Core, which may overlap and leave categories out. |

A basket covers the periods from its `from` until the next takes over, and is refused if it leaves out
a category that has a price in one of them. To drop a category on purpose, give it a weight of zero.
So that a category can join, a price in the link period of a basket that lists it doesn't count, if
it has none in the period before. That basket may still be waiting for its first period.

A basket may wait for up to a year after the last price. A later one is refused, since its year is
probably mistyped: if the prices end in 2024-Q1, one from 2025-Q1 waits, and one from 2025-Q2 is
refused. A smaller slip in a year, such as 2025-Q1 for 2024-Q1 there, isn't seen.

Each category is a geometric average of its items' price changes (a Jevons index), and the headline
is the weighted arithmetic average of the categories. A contribution that spans a change of weights
is split there, by Ribe's method. Ties round away from zero. Contributions are rounded by largest
remainder, so that they add up.

Once an item has had a price, a missing one is imputed: it's the price in the period before, real or
imputed, times the category's unrounded change. That change is averaged over the items that have a
real price now, and a real or imputed one in the period before. So a price catches up when it returns,
after a gap of any length, as long as its category has kept a weight. A respelled item, as from `tea`
to `Tea`, is a new item, so its change from the old spelling to the new is lost. That
gets no warning of its own.

Take a category with a weight above zero in the edition's last period, and its items that had a real
price in the period before. If half or more of them have none now, `release` warns on standard error,
with any options. The figures, marks, notes and exit code stay the same, and `compare` doesn't warn.

    2025-Q1: Transport has no price for 1 of the 2 items priced in 2024-Q4

Fewer lost prices aren't seen, and nor are those of earlier periods. Nor is every file that's cut
short: it may have lost only a few rows, a whole period, or the last digits of a price.

Every figure is held between two exact fractions. If those can't settle a digit, `release` prints no
tables, lists the figures in doubt, and exits with 3. Raise `precision`. If the doubt stays, it's
almost surely an exact tie, and `--allow-unsettled` releases the figure with a `?` and a note. In the
CSV, its `settled` column says `no` in place of the `?`.

A mistake in the input exits with 1. A wrong command line, or a file that can't be read, exits with 2.

## Groups and aggregates
Each has levels, rates, annual averages and notes, just as the headline would in an edition of its
categories alone, and an unsettled digit among them withholds the release. If some baskets give it no
weight, its history falls into stretches, each from the link period where it gets weight to the last
period that has some. Rates are given only within a stretch, and levels only for a stretch that holds
the whole base year.

With groups.csv, the groups' contributions are rounded to add up to the published headline, and then
each group's categories' to add up to its own. So grouping can change a category's last digit, which
`compare` puts down to rounding. Aggregates have no contributions.

In the CSV, the group's name is under `category`. After a period's usual rows, each group has those
that exist of `group index`, `group monthly rate`, `group annual rate`, `group monthly contribution`
and `group annual contribution`, or `quarterly` for `monthly`. Notes and `compare` use the same names.

## How sure it is
The proofs are about the arithmetic, the rounding and the decision to release. Three things around
them are only tested:
- Reading the files and the command line.
- That the true index is inside its bounds. The steps are proved or checked, but not how they're put
  together. Below, a "true value" is any fraction inside a figure's bounds.
- Printing: that every figure and note appears, in the right place and under the right name, with the
  right sign, decimal point and words.

Proved of the input:
- A basket can't leave out a category that has prices in both a period that it covers and the one
  before. The case of a price with none before it, and putting the baskets in order, are only tested.
- No basket starts more than a year after the last period. Finding that period is only tested.
- With groups.csv, each category that a basket lists is in exactly one group.

The other refusals, and that no good edition is refused, are only tested.

Proved of the figures:
- Adding, subtracting, multiplying, inverting and shortening bounds, and raising them to a power, never
  loses a true value.
- Changing the base year changes no rate and no contribution, rounded or unrounded, a group's included.
- Grouping changes none of the headline's levels and rates, rounded or unrounded.
- Rounding calls a level or a rate settled just when every value inside its bounds gives the same digits.
- The rounded contributions add up exactly to the rounded headline change. With groups, the groups'
  add up to the headline, and each group's categories' add up to the group's. If a group's
  contribution is unsettled, so are its categories'.
- A settled contribution is the one that the largest remainder method gives from the true values,
  ties included. It's less than one unit of its last digit from its true value, provided that the true
  contributions add up to the true headline, and within a group to the group's. That proviso is only
  tested.

Proved of a release:
- Without `--allow-unsettled`, nothing is released if a figure in the tables or CSV would be unsettled,
  and no note quotes an unsettled figure without a `?`.
- If every figure is settled, the release goes out. With `--from`, an unsettled figure that's left out
  withholds it just when it's among those that the reader's sums were found to use. Finding those is
  only tested.
- A category with weight in the last period is found to have lost its prices just when half or more are
  gone, and no release is printed until there's been a warning for each. The warning's words and
  counts are only tested.
- A contribution's measure is never named as a rate, nor a rate's as a contribution. That each output
  uses those names is only tested.
- A printed figure that's unsettled has a note, and a `?` in its cell of the text tables. The CSV's
  `settled` column, and that a withheld release lists the figures in doubt, are only tested.
- `--from` keeps just the figures of that period and later, and of the years that end in them. Each is
  the same as in the full release, and has a note just when it has one there. That the first period
  gives exactly the full release is only tested.
- A reader's result counts as another answer just when it rounds to other digits. Doing the reader's
  sums is only tested, and so is the rule that each one that comes out differently gets a note.
- In "The figure 1.3 stands for 1.3388", the longer value rounds to the same digits as the true value,
  if the bounds settle those. That such a value is always found is only tested.

Proved of `compare`, once it has paired two figures and put them on one base:
- A difference is called a revision just when their bounds don't overlap, and then the true values do
  differ.
- It's called rounding, a new base year or unchanged only if the true revision rounds to zero at three
  more decimals than are published. Choosing among those three, or among the kinds of revision, is
  only tested.
- Its parts, which are revision, base year and rounding, have their true sizes inside their bounds, and
  are rounded as contributions are.
- An unsettled figure is never written without its `?`.

Pairing the figures and putting them on one base are only tested. If the base years differ, the two
editions are taken to agree in one year or period, which the comparison's last line names for the
headline. So even if a price in it was corrected, the level for that year or period is never called a
revision. The other levels show the revision instead. If neither base year has a level in both editions,
for the headline or for a group, it's the first period that they share. Then `compare` warns once on
standard error, with `--csv` too, and names that period, or one of several. The warning is only tested.

Checked on every call, by a check that's proved: the bounds of each root hold the true root. That goes
for each geometric average, and for the root by which a price catches up. If the check ever failed, the
program would stop.

Tested against a separate model (src/model.tests), which is good to 100 decimals:
- Every figure's bounds and digits, each cell of the release tables and CSV, the notes, and each
  difference's cause and parts. At the default precision, only a true tie may be unsettled.
- The editions are drawn at random: monthly or quarterly, from any time of year, with up to five
  categories over up to four years. They have missing prices, wild prices, exact ties, and baskets
  that reorder, drop and add categories. Decimals go up to 3, and the precision up to 60.
- Compared editions differ by prices in either base year, weights, settings and the periods covered.
- The model imputes each missing price, and says when a basket leaves a category out or waits too long,
  which categories have lost their prices, and when a comparison has to warn.
- The editions are drawn again with groups, aggregates or both. Those lose and regain weight, wait,
  share categories' names, and change between compared editions.

Tested on drawn editions: between two periods with the same items, and no others between, a category's
change is those items' average whatever went missing. Later prices change no earlier figure, except
that at too low a precision, a category that joins can move the guess at an unsettled contribution.
No price or weight outside a group changes its own levels and rates, or their bounds or notes. A new
base year is never reported as a revision of a group's index, nor moving a category as one of its own
contribution. From a later period, the tables match the model, and the CSV's rows and notes are the
full release's, apart from the `?` on a quoted level. A bulletin with nothing in doubt has just the notes
that a reader with the true earlier digits needs.

Tested by examples: refusing bad input, the exit codes, and the layout of a comparison.

Ten years of monthly prices for 90 categories of 60 items, with 6% missing, take two or three seconds.
Twelve groups and ten aggregates add less than a second.
Four million prices take about six seconds and 1 GB of memory, or ten with gaps or if they're all in
one category. The greatest precision can take tens of times longer, above all with monthly baskets.
