# cpi: a price index publication rounder

Builds a chained consumer price index from item prices and category weights, and rounds it for
publication. The tables carry a note wherever a reader of the rounded figures would get another
answer. It also compares two editions, and tells real revisions from rounding and a new base year.

    stet build
    tmp/main release examples/april
    tmp/main compare examples/april examples/may

Add `--csv` to either command for one row per figure. A note reads like this:

    2024-Q4 quarterly rate: The figure 1.3 stands for 1.3388. The published index, 103.4 to 104.8, gives 1.4.

## An edition
An edition is a folder with three files. Periods are months (`2025-03`) or quarters (`2025-Q1`).

| File | What it holds |
|-|-|
| prices.csv | The columns `period`, `category`, `item` and `price`. Leave a missing price's row out. |
| weights.csv | The columns `from`, `category` and `weight`. The rows with one `from` are a whole basket, on any scale. Weights from 2025-01 are linked in 2024-12, and first apply to the change into January. |
| settings.json | `base_year`, whose average is 100. Optionally `index_decimals` (1), `rate_decimals` (1), and `precision` (40), the significant digits that the bounds keep. |

Each category is a geometric average of its items' price changes (a Jevons index), and the headline
is the weighted arithmetic average of the categories. A contribution that spans a change of weights
is split there, by Ribe's method. Ties round away from zero. Contributions are rounded by largest
remainder, so that they add up.

Every figure is held between two exact fractions. If those can't settle a digit, `release` prints no
tables, lists the figures in doubt, and exits with 3. Raise `precision`. If the doubt stays, it's
almost surely an exact tie, and `--allow-unsettled` releases the figure with a `?` and a note.

A mistake in the input exits with 1. A wrong command line, or a file that can't be read, exits with 2.

## How sure it is
Proved:
- The rounded contributions add up exactly to the rounded headline change.
- Changing the base year changes no rate and no contribution, rounded or unrounded.
- Adding, subtracting, multiplying, inverting and shortening bounds never loses a fraction that was
  inside them. The prover has no irrational numbers, so it speaks of fractions.
- A level or a rate counts as settled just when every fraction inside its bounds rounds to its digits.
- Without `--allow-unsettled`, tables are printed only if the search for unsettled figures found
  none. That the search covers every figure is only tested.
- A reader's result counts as another answer just when it rounds to other digits. Working out the
  reader's sums, and writing the notes, are only tested.
- A difference is called a revision just when the bounds don't overlap, once the later ones are on
  the earlier base. Finding the factor between the bases is only tested.

Checked on every call: the bounds of each geometric average, raised to the number of items in exact
arithmetic, are on either side of the product of the price changes.

Only tested: that the steps are put together into the formulas above (against a separate model),
which contribution gets a spare unit and whether that's settled, how a difference is split among its
causes, and reading the files and printing the tables.

Four million prices take about five seconds and 1 GB of memory.
