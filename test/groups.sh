#!/bin/sh
# Runs the built program on ten years of monthly prices for 90 categories of 60 items, in 12 groups
# and 10 aggregates, with new weights each year.
set -eu
. "$(dirname "$0")/checks.sh"

mkdir first
echo '{"base_year": 2016, "rate_decimals": 4}' > first/settings.json

# The expected rates come from sums of logarithms.
awk '
  function name(set) { return set < 12 ? "g" set : "a" set }
  function has(set, category) { return set < 12 ? category % 12 == set : category % 10 != set - 12 }
  BEGIN {
    print "period,category,item,price"
    print "from,category,weight" > "first/weights.csv"
    for (set = 0; set < 22; set++) {
      file = set < 12 ? "first/groups.csv" : "first/aggregates.csv"
      if (set == 0 || set == 12) print "group,category" > file
      for (category = 0; category < 90; category++)
        if (has(set, category)) print name(set) ",c" category > file
    }

    seed = 1
    for (month = 0; month < 120; month++) {
      period = sprintf("%d-%02d", 2016 + month / 12, month % 12 + 1)
      for (category = 0; category < 90; category++) {
        if (month % 12 == 0) {
          spent[category] = 40 + (month + 1) * (category + 3) % 71
          printf "%s,c%d,%d\n", period, category, spent[category] > "first/weights.csv"
        }

        sum = 0
        for (item = 0; item < 60; item++) {
          seed = seed * 16807 % 2147483647
          cents = 1000 + 5 * month + seed % 301
          printf "%s,c%d,i%d,%.2f\n", period, category, item, cents / 100
          sum += log(cents)
        }
        was[category] = spent[category]
        if (month > 0) spent[category] *= exp((sum - logs[category]) / 60)
        logs[category] = sum
      }

      for (set = 0; month > 0 && set < 22; set++) {
        before = after = 0
        for (category = 0; category < 90; category++)
          if (has(set, category)) { before += was[category]; after += spent[category] }
        rate = sprintf("%.4f", 100 * (after / before - 1))
        print name(set) "," (rate == "-0.0000" ? "0.0000" : rate) > "expected"
      }
    }
  }' > first/prices.csv

# Each run takes a few seconds, and a release exits with 0 only if every figure is settled.
timeout 60 "$PROGRAM" release first --csv > figures
tr -d '"' < figures | grep ',group monthly rate,' | cut -d, -f3,4 | diff expected -

# In each of the 13 tables for a rate, each printed row adds up to its last column.
timeout 60 "$PROGRAM" release first > tables
rates=$((119 + 108))
check_rows_add_up tables $((13 * rates)) $(((12 + 90) * rates))

# From the first period, that's the full release. From the last, it's that month's rows and its year's.
timeout 60 "$PROGRAM" release first --from 2016-01 > from_first
cmp tables from_first
timeout 60 "$PROGRAM" release first --from 2025-12 --csv > latest
grep -E '^"?(period|2025-12|2025)"?,' figures | diff - latest

# A new base year moves 130 levels of the headline and of each group and aggregate, and nothing else.
check_new_base_year first '{"base_year": 2025, "rate_decimals": 4}' 2990 28582
