# cpi: a price index publication rounder

Builds a chained consumer price index from item prices and category weights, and rounds it for
publication. The tables carry a note wherever a reader of the rounded figures would get another
answer. It also compares two editions, and tells real revisions from rounding and a new base year.

    stet build
    tmp/main release examples/april
    tmp/main compare examples/april examples/may

Add `--csv` to either command for one row per figure. A note reads like this:

    2024-Q4 quarterly rate: The figure 1.3 stands for 1.3388. The published index, 103.4 to 104.8, gives 1.4.

## An edition
An edition is a folder with three files. Periods are months (`2025-03`) or quarters (`2025-Q1`).

| File | What it holds |
|-|-|
| prices.csv | The columns `period`, `category`, `item` and `price`. Leave a missing price's row out. |
| weights.csv | The columns `from`, `category` and `weight`. The rows with one `from` are a whole basket, on any scale. Weights from 2025-01 are linked in 2024-12, and first apply to the change into January. |
| settings.json | `base_year`, whose average is 100. Optionally `index_decimals` (1), `rate_decimals` (1), and `precision` (40), the significant digits that the bounds keep. |

Each category is a geometric average of its items' price changes (a Jevons index), and the headline
is the weighted arithmetic average of the categories. A contribution that spans a change of weights
is split there, by Ribe's method. Ties round away from zero. Contributions are rounded by largest
remainder, so that they add up.

Once an item has had a price, a missing one is imputed: it's the price in the period before, real or
imputed, times the category's unrounded change. That change is averaged over the items that have a
real price now, and a real or imputed one in the period before. So a price catches up when it returns,
after a gap of any length, as long as its category has kept a weight. A respelled item, as from `tea`
to `Tea`, is a new item, so its change from the old spelling to the new is lost, with no warning.

Every figure is held between two exact fractions. If those can't settle a digit, `release` prints no
tables, lists the figures in doubt, and exits with 3. Raise `precision`. If the doubt stays, it's
almost surely an exact tie, and `--allow-unsettled` releases the figure with a `?` and a note. In the
CSV, its `settled` column says `no` in place of the `?`.

A mistake in the input exits with 1. A wrong command line, or a file that can't be read, exits with 2.

## How sure it is
The prover has no irrational numbers, so in a proof a true value is any fraction inside a figure's
bounds. That the real index is inside them rests on proved steps, whose assembly is only tested.
The proofs are about a figure's number. Writing that as text, with its sign and point, is only tested.

Proved, with where each proof stops:
- Adding, subtracting, multiplying, inverting and shortening bounds never loses a true value.
- Changing the base year changes no rate and no contribution, rounded or unrounded.
- Rounding counts a level or a rate as settled just when every fraction inside its bounds gives the
  same digits.
- The rounded contributions add up exactly to the rounded headline change.
- A settled contribution is the one that the largest remainder method gives from the true values,
  ties included. Given that those add up to the true headline, it's also less than one unit of its
  last digit from its own. That it's printed under the right category is only tested.
- Without `--allow-unsettled`, `release` prints its tables or CSV just when the search for unsettled
  figures finds none, and that search covers every figure in them. That it never withholds a release
  needlessly is only tested.
- An unsettled figure has a note, and a `?` in its cell of the release tables. A refusal prints as
  many messages as there are such figures. Their wording, and the CSV's `settled` column, are only
  tested. `compare` never writes an unsettled figure without its `?`.
- A reader's result counts as another answer just when it rounds to other digits. Working out the
  reader's sums, and writing the notes, are only tested.
- The longer value that a note gives for a settled figure rounds to the same digits as the true
  value, if the bounds settle those. That the search for its length ends is only tested.
- A difference is called a revision just when the bounds don't overlap, once the later ones are on
  the earlier base, and then the true values do differ. It's called rounding, a new base year or
  unchanged only if the true revision rounds to zero at three more decimals than are published.
  Choosing among those three, or among the kinds of revision, is only tested.
- A difference's revision, base year and rounding have their true sizes inside their bounds, and are
  rounded as contributions are. Pairing the editions' figures, and finding the factor between their
  bases, are only tested.

Checked on every call, by a check that's proved: the bounds of each geometric average, raised to the
number of items, are on either side of the product of the price changes.

Tested against a separate model (src/model.tests), which is good to 100 decimals:
- Every figure's bounds and digits, each cell of the release tables and CSV, the notes, and each
  difference's cause and parts. At the default precision, only a true tie may be unsettled.
- The editions are drawn at random: monthly or quarterly, from any time of year, with up to five
  categories over up to four years. They have missing prices, wild prices, exact ties, and baskets
  that reorder, drop and add categories. Decimals go up to 3, and the precision up to 60.
- Compared editions differ by prices in either base year, weights, settings and the periods covered.

Tested by examples: refusing bad input, the exit codes, and the layout of a comparison.

Four million prices take about five seconds and 1 GB of memory, or eight seconds if they're all in
one category. The greatest precision can take tens of times longer, above all with monthly baskets.
