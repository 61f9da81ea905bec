# cpi: a price index publication rounder

`cpi` is for a team that publishes a consumer price index, and gets letters whenever its inflation rate
can't be reproduced from its published index. From item prices and category weights, it builds a
chained index, and rounds the levels, rates and contributions for publication. It adds a note wherever
a reader of the rounded figures would get another answer, and it holds back any digit that it can't be
sure of. It can also compare two editions, and tell real revisions from rounding and a new base year.

## Making a release
The program reads an *edition*, which is a folder with the data for one publication. The edition in
examples/small has the three files that every edition needs.

| File | What it holds |
|-|-|
| prices.csv | It has the columns `period`, `category`, `item` and `price`, as in `2024-Q1,Food,bread,2.00`. Periods are months (`2025-03`) or quarters (`2025-Q1`). Leave a missing price's row out. |
| weights.csv | It has the columns `from`, `category` and `weight`, as in `2024-Q1,Food,30`. The rows with one `from` make up a *basket*, whose weights can be on any scale. |
| settings.json | It gives the `base_year`, whose average is 100, as in `{ "base_year": 2024 }`. It may also give `index_decimals` and `rate_decimals`, which default to 1, and `precision`, which defaults to 40. |

From the top of this project, build the program and print that edition's tables:

    stet build
    tmp/main release examples/small

The second command prints this:

    Consumer price index, 2024 = 100

    Index and rates of change (%)
    Period   Index   Quarterly rate   Annual rate
    2024-Q1   98.3
    2024-Q2   99.5              1.2
    2024-Q3  100.3              0.8
    2024-Q4  101.9              1.6
    2025-Q1  103.2*             1.2*          4.9*

    Annual averages
    Period  Index   Annual rate
    2024    100.0

    Contributions to the quarterly rate (percentage points)
    Period   Food   Housing   Headline
    2024-Q2   0.6       0.6        1.2
    2024-Q3   0.4       0.4*       0.8
    2024-Q4   0.6       1.0        1.6
    2025-Q1   0.7       0.5        1.2*

    Contributions to the annual rate (percentage points)
    Period   Food   Housing   Headline
    2025-Q1   2.4       2.5        4.9*

    * Notes. Every figure is worked out before any rounding.
    2024-Q3 quarterly contribution, Housing: The figure 0.4 stands for 0.3458. It's moved from 0.3, so that the contributions add up.
    2025-Q1 index: The figure 103.2 stands for 103.1612. The published quarterly rate, 1.2 on 101.9, gives 103.1. The published annual rate, 4.9 on 98.3, gives 103.1.
    2025-Q1 quarterly rate: The figure 1.2 stands for 1.2300. The published index, 101.9 to 103.2, gives 1.3.
    2025-Q1 annual rate: The figure 4.9 stands for 4.9375. The published index, 98.3 to 103.2, gives 5.0.

The *headline* is the index of all the categories together. A category's *contribution* is its part of
the headline's rate, in percentage points, and not the change in its own prices. Each row of
contributions adds up exactly.

A *reader's sum* is a calculation that someone can do with the rounded figures to check one of them,
such as working out a rate from two levels. Above, 101.9 to 103.2 is a rise of 1.3%, though the true
rate rounds to 1.2. So that rate has a `*`, and a note explains it.

Add `--csv` to get one row for each figure. The program exits with 1 for a mistake in the input, and
with 2 for a wrong command line or a file that can't be read.

### When a digit is in doubt
The program holds each figure between two exact fractions, its *bounds*, which keep as many significant
digits as `precision` says. A figure is *unsettled* if its bounds leave a published digit in doubt.
Then `release` prints no tables, lists the figures in doubt, and exits with 3.

If that happens, raise `precision`. A doubt that stays at a precision of 100 is almost surely an exact
tie, and going higher is slow. Pass `--allow-unsettled` to release such a figure with a `?` and a note.
In the CSV, its `settled` column says `no` in place of the `?`.

### Printing only the latest periods
A *bulletin* is a release that leaves out the earlier periods. To print one, name its first month or
quarter:

    tmp/main release examples/small --from 2025-Q1

The index is still worked out from the whole edition, and each printed figure keeps its digits, its
mark and its note. A table with no rows is left out. A year's average and its rate go with its last
period, so `--from 2024-12` prints those for 2024, and `--from 2025-01` doesn't. Naming anything but one
of the edition's periods, such as a bare year, exits with 2.

An unsettled figure that's left out withholds the bulletin, and is listed as in doubt, just when a
reader's sum for a printed figure uses it, since a wrong guess at its digits could lose a note. Those
sums reach back a year, or for the rate between two years' averages, to the start of the earlier one.
With `--allow-unsettled` they go by the guess, and a note that quotes such a level gives it a `?`.

## How the index is worked out
Each category is a geometric average of its items' price changes (a Jevons index), and the headline is
the weighted arithmetic average of the categories. Ties round away from zero. Contributions are rounded
by largest remainder, so that they add up.

**Baskets.** A basket covers the periods from its `from` until the next takes over. It's joined to the
index in the period before, its *link period*. So weights from 2025-01 are linked in 2024-12, and first
apply to the change into January. A contribution that spans a link is split there, by Ribe's method. A
basket may wait for up to a year after the last price. A later one is refused, since its year is
probably mistyped: if the prices end in 2024-Q1, one from 2025-Q1 waits, and one from 2025-Q2 is refused.

A basket is also refused if it leaves out a category that has a price in a period that it covers. To
drop a category on purpose, give it a weight of zero. So that a category can join, a price in the link
period of a basket that lists it doesn't count, if it has none in the period before. That basket may
still be waiting.

**Missing prices.** Once an item has had a price, a missing one is imputed: it's the price in the period
before, real or imputed, times the category's unrounded change. That change is averaged over the items
that have a real price now, and a real or imputed one in the period before. So a price catches up when
it returns, after a gap of any length, as long as its category has kept a weight.

Whatever its options, `release` warns on standard error if a category with weight in the last period has
no price there for half or more of the items that had a real one in the period before. The warning
changes no figure, note or exit code, and `compare` doesn't give it.

## Groups and aggregates
An edition may have two more files, as examples/may does. Both have the columns `group` and `category`.
In groups.csv, each category that any basket lists is in exactly one *group*. In aggregates.csv are the
*aggregates*, such as core inflation, which may overlap and leave categories out.

Each group or aggregate has levels, rates, annual averages and notes, just as the headline would in an
edition of its categories alone, and an unsettled digit among them withholds the release. If some
baskets give it no weight, its history falls into *stretches*, each from the link period where it gets
weight to the last period that has some. Rates are given only within a stretch, and levels only for a
stretch that holds the whole base year.

The groups' contributions are rounded to add up to the published headline, and then each group's
categories' to add up to its own. So grouping can change a category's last digit, which `compare` puts
down to rounding. Aggregates have no contributions.

In the CSV, a group's name is under `category`. After a period's usual rows, each group has those that
exist of `group index`, `group monthly rate`, `group annual rate`, `group monthly contribution` and
`group annual contribution`, or `quarterly` for `monthly`. Notes and `compare` use the same names.

## Comparing two editions
    tmp/main compare examples/april examples/may

This splits the change in each published figure into a revision, a change of base year and rounding,
and names its cause. It takes `--csv` too.

If the base years differ, the two editions are taken to agree in one year, which the last line names
for the headline. If neither base year has a level in both editions, for the headline or for a group,
they're taken to agree in the first period that they share. Then `compare` warns once on standard
error, with `--csv` too, and names that period, or one of several.

## Limits
- Weights that start in the edition's first period are linked in it, since there's none before. So
  dropping old years from an edition can change later rates, unless you keep the link period's prices.
- A misnamed groups.csv or aggregates.csv counts as absent, with no message. So does a link to a missing
  file in the folder.
- An edition mustn't be replaced during a run, or the release may be half old and half new.
- There's no warning if fewer than half of a category's prices are lost, or if they're lost in an earlier
  period. Nor is every file that's cut short noticed: it may have lost only a few rows, a whole period,
  or the last digits of a price.
- A respelled item, as from `tea` to `Tea`, is a new item. Its change from the old spelling to the new
  is lost, and that gets no warning of its own.
- A slip in a basket's year isn't seen if the basket then waits for a year or less, as with 2025-Q1 for
  2024-Q1 when the prices end in 2024-Q1.
- Across a new base year, `compare` never calls a level a revision in the year or period where the
  editions are taken to agree, even if a price there was corrected. The other levels show it instead.
- Ten years of monthly prices for 90 categories of 60 items, with 6% missing, take two or three seconds,
  and twelve groups and ten aggregates add less than one. Four million prices take about six seconds and
  1 GB of memory, or ten seconds with gaps or in a single category. The greatest precision can take tens
  of times longer, above all with monthly baskets.

## What is proved, and what is only tested
The compiler proves the main rules of the arithmetic, the rounding and the decision to release, for
every input. Three things around them are only tested. One is reading the files and the command line.
Another is printing each figure and note in the right place, with the right name, digits and words. The
third is that the true index lies inside its bounds. Each operation on bounds is proved to lose no
value, and each root is checked on every call, by a proved check that would stop the program. But how
those steps are put together is only tested, so below, a "true value" is any value inside the bounds.

**Rounding.** It's proved that a level or a rate is settled just when every true value gives the same
digits, and that rounded contributions add up exactly to the headline and to their group. A settled
contribution is the one that the largest remainder method gives from the true values, and if a group's
is unsettled, so are its categories'. A settled one is also less than a unit of its last digit from its
true value, provided that the true contributions add up, which is only tested. It's proved that the base
year changes no rate or contribution, and that grouping changes none of the headline's levels and rates.

**Refusals.** It's proved that no basket leaves out a category with prices in both a period that it
covers and the one before, that none starts more than a year after the last period, and that groups.csv
puts each category in exactly one group. Putting the baskets in order, finding the last period, the
other refusals, and that no good edition is refused are only tested.

**Releasing.** It's proved that, without `--allow-unsettled`, a release goes out just when none of its
figures is unsettled, nor any earlier one that the reader's sums were found to use, and that its notes
then quote no unsettled digits without a `?`. Finding what the sums use is only tested. A printed figure
that's unsettled is proved to have a note, and a `?` in the text tables, while the CSV's `settled` column
and the list of doubts are only tested. A bulletin is proved to keep just the later figures, with the
same digits, and with a note just where the full release has one. It's proved that the right categories
are found to have lost half their prices, and that each gets a warning before the release. The warning's
words and counts are only tested.

**Notes.** It's proved that a reader's result counts as another answer just when it rounds to other
digits. Doing the reader's sums, and that each other answer gets a note, are only tested. In "The figure
1.2 stands for 1.2300", the longer value is proved to round as the true value does, if the bounds settle
that, though that one is always found is only tested. The name of a contribution is proved never to be
that of a rate, and that each output uses those names is only tested.

**Comparing.** It's proved that a difference is called a revision just when the two figures' bounds don't
overlap, and then the true values do differ. It's called rounding, a new base year or unchanged only if
the true revision rounds to zero at three more decimals than are published. Its three parts have their
true sizes inside their bounds, and an unsettled figure is never written without its `?`. Pairing the
figures, putting them on one base, choosing among the finer causes, and the warning are only tested.

**The tests** draw editions at random, and compare the bounds, digits, tables, notes, refusals, warnings
and comparisons with a separate model that's good to 100 decimals. The editions are monthly or quarterly,
with up to five categories over up to four years, up to 3 decimals, and a precision of up to 60. They
have missing and wild prices, exact ties, groups, and baskets that drop and add categories. At the
default precision, only a true tie may be unsettled. Drawn editions also test that a returning price
catches up, that later prices change no earlier figure, that nothing outside a group changes its own
figures, and that a bulletin has the notes that a reader with the true earlier digits needs. Bad input,
exit codes and layout are tested by examples.

## Working on the program
NOTES.md has the rules that must always hold, and the finer ones that this page leaves out. To check a
change, run `stet prove --thorough`, and then `stet test --thorough --scripts`.

src/main.stet is the command, and each module in src/ begins by saying what it's for. A module's tests
are beside it, and the model is in src/model.tests. The tests of whole commands are in src/commands, with
a file for each subject. The scripts in test/ run the built program on large editions.
