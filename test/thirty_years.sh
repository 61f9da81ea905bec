#!/bin/sh
# Runs the built program on thirty years of monthly prices for 600 items in twelve categories, with
# new weights each year and a sample that keeps changing.
set -eu
. "$(dirname "$0")/checks.sh"

mkdir first
echo '{"base_year": 2015}' > first/settings.json
awk 'BEGIN {
  print "period,category,item,price"
  seed = 1
  for (item = 0; item < 600; item++) {
    price = 5 + item
    for (month = 0; month < 360; month++) {
      seed = seed * 16807 % 2147483647
      price *= 0.98 + seed % 450 / 10000
      if (seed % 53 == 0) continue
      printf "%d-%02d,c%d,i%d,%.2f\n", 1996 + month / 12, month % 12 + 1, item % 12, item, price
    }
  }
}' > first/prices.csv
awk 'BEGIN {
  print "from,category,weight"
  for (year = 1996; year < 2026; year++)
    for (category = 0; category < 12; category++)
      printf "%d-01,c%d,%d\n", year, category, 40 + year * (category + 3) % 71
}' > first/weights.csv

"$PROGRAM" release first > tables

# Each printed row of twelve contributions adds up to its headline.
rows=$((359 + 348))
check_rows_add_up tables $rows $((12 * rows))

# A new base year moves the 360 levels and their 30 averages, and nothing else.
check_new_base_year first '{"base_year": 2025}' 390 9220
