# Reviews

## 2027-01-08, at 7a0c3ec: no bug found

### What was tried
- 2,000 drawn editions against a new model, written from README.md and NOTES.md, with gaps, zero weights,
  waiting baskets, groups, and precisions from 1 to 200. Digits, bounds, which figures have notes,
  `--from`, and `compare`'s revisions all agreed. Of 1,164 at the default precision or more, one was
  withheld, for a true tie.
- 1,000 more, with categories that leave and join. Each cell and note of the text matched the CSV, and
  cutting off later periods changed no earlier figure and showed no revision.
- About 80 odd inputs: byte order marks, line ends, quotes, decimal commas, a file pasted in twice,
  repeated columns, names in other scripts or like formulas, and bad settings and periods. Also links,
  one edition inside another, and a full disk. Each was read rightly or refused, apart from the below.
- Large editions: 3,000 categories, 75 years, 50,000 items in a category, 300 groups, and monthly
  baskets. Each release took under 7 s, or 17 s at precision 1,000, and `compare` about twice that.
  At precision 1, which no user would publish from, `compare` on 30 years of monthly baskets wrote 3.6 GB.

### For the owner to decide
These follow README.md and NOTES.md or lie outside them, but could hurt a user. Worst first.

1. **A file that's cut short can be released, with no warning.** Drop the last row of
   examples/may/prices.csv, and the bus fare is imputed: 2025-Q1's annual rate is 3.7, not 4.1. Drop
   just the last three bytes, and the fare is read as `2.`, giving 3.0. Drop the last row of
   aggregates.csv, and Core's is 3.9, not 3.0. Nor is there a limit on imputing: if 59 of a category's 60
   prices are missing and the other rose 50%, the category rose 50%. You chose that imputing adds no
   mark. Should standard error give the number of prices imputed in the last period?
2. **A year that's mistyped in a whole basket leaves the old weights in force.** Food and Fuel weigh 1
   and 1, and then 3 and 1 from 2024-Q1, when Food alone rises 20%. The rate is 15.0. With `2042-Q1` in
   both rows, the basket waits and the rate is 10.0, with exit 0 and no message. Should a basket that
   starts more than a year or so after the last price be reported?
3. **`compare` can call a corrected price a new base year.** One item costs 100 throughout. The earlier
   edition has 2023 and 2024, on base 2023. The later has 2024 and 2025, on base 2025, and corrects
   2024-Q1 to 110. That level goes from 100.0 to 110.0 and is called "new base year", with a revision of
   0. The next three stay at 100.0, and are called "revision and new base year", with a revision of
   -9.0909. The levels were matched in the first shared period, a fallback that you settled, but here it
   goes against rule 6. Should the closing line warn that a correction in that period is misplaced?
4. **A broken link to groups.csv drops the groups.** If it points to a missing file in the folder,
   examples/may is released with no groups, exit 0 and no message. Should that be refused?
5. **A respelled item loses its price change,** as README.md says. Rice stays at 1, and tea goes from 1
   to 2: the rate is 41.4. If the new price is under `Tea`, it's 0.0, with no warning. You asked only
   that this be documented. Should names that differ only in case be reported?
6. **With `--from`, a tie that's left out can still withhold the release.** This is the open question in
   NOTES.md, and the program does as that says. With the prices of `write_tied_level` in src/main.tests,
   `--from 2025-Q2` exits with 3 and lists 2025-Q1's level, since a note quotes it. The ticket says that
   a figure that's left out isn't listed.

## 2027-01-08, at afced69, a second review: no bug found

### What was tried
- 2,400 drawn editions against another new model, aimed at ties and long gaps: up to eight years of
  round prices that seldom change, with up to half missing, and items that keep being replaced. All
  857,000 figures were there, and every settled digit agreed. Of 4,808 true ties, 614 were unsettled,
  and nothing else was. Four of those, all contributions, guessed against the rule for ties, with their flag.
- Each was compared with itself, with the rows shuffled, each item's prices and each basket rescaled,
  and a base year, decimals and precision drawn again. No revision was reported.
- Each was run through earlier builds, for the tickets' promises that output stays as it was. Releases
  matched those from before `--from`, and if they had no groups, from before groups. In 325 where no
  price returns, every digit that was settled before imputing came in is still settled, and the same.
- About 60 odd command lines, folder names, settings, headers and quotes. Also a reader that waits two
  minutes, a release fed back in as input, and an edition that's replaced while it's read.
- Large editions of other shapes: hyperinflation with long gaps, 30% of items replaced each month,
  prices with 50 decimals, 100 published decimals, 700 categories of one item, 100 years on one basket,
  and 300 aggregates. At the default precision the slowest took 40 s, for 21 MB of tables.

### For the owner to decide
These are beside the six above, which still stand. Worst first.

7. **Dropping old years from an edition can change later rates.** Food and Fuel weigh 1 and 1 from both
   2023-Q1 and 2024-Q1. Fuel stays at 100, and Food is 100 in 2023, 150 in 2024-Q1 and then 180. On base
   2024, the rate for 2024-Q2 is 12.0. Delete 2023 from both files, and it's 10.0, with no message.
   Weights that start in the first period are linked in it, though README.md and NOTES.md say that they're
   linked in the one before. `compare` does report the revision. Keeping the link period's prices avoids
   it. Should README.md say so?
8. **Two ditto marks in an extra column swallow a row.** Give examples/may/prices.csv a `remark` column,
   blank but for a `"` in each of the last two rows. That's valid CSV, in which the bus fare's row is part
   of petrol's remark. So the fare is imputed, and 2025-Q1's annual rate is 3.7, not 4.1, with exit 0.
   It takes a file that's edited by hand. Should a line break in an ignored cell be refused?
9. **An edition that's replaced during a run can be released half old and half new.** Take two editions
   of ten years, whose last annual rates are 3.2 and 3.5. A tenth of a second into `release` on the first,
   rename the second's prices.csv and weights.csv over its own. The rate was 3.3, with exit 0. Switching a
   link to the folder mixes them too. Should a file that changes during the run be refused?
10. **In the CSV, a category's contribution is called a rate.** examples/may gives
    `2025-Q1,annual rate,Transport,0.3`, though transport prices rose 1.3%. The notes use the same name.
    README.md doesn't say that such a row is in percentage points of the headline. Should it, or should
    the measure be renamed?
11. **A misnamed optional file is ignored.** With `Groups.csv` or `aggregate.csv`, examples/may is released
    without its groups or without Core, with exit 0 and no message. Should other CSV files be reported?
12. **Raising the precision to clear a tie can take minutes.** Ten years of 90 categories of 60 items, with
    groups and monthly baskets, take 3 s at the default precision and 236 s at 1,000. With yearly baskets
    it's 50 s. README.md warns of this, but a withheld release says to raise the precision, and not how
    far. Should it name a value, such as 100, after which a doubt can be taken for a tie?
