#!/bin/sh
# Runs the built program on one category of 200,000 items, as scanner data can give.
set -eu

mkdir edition
echo '{"base_year": 2024, "rate_decimals": 6}' > edition/settings.json
printf 'from,category,weight\n2024-Q1,Food,1\n' > edition/weights.csv

# The expected rates come from sums of logarithms.
awk 'BEGIN {
  print "period,category,item,price"
  seed = 1
  for (item = 0; item < 200000; item++) {
    for (quarter = 0; quarter < 8; quarter++) {
      seed = seed * 16807 % 2147483647
      cents = 10000 + 100 * quarter + seed % 90000
      logs[quarter] += log(cents / 10000)
      printf "%d-Q%d,Food,i%d,%.2f\n", 2024 + quarter / 4, quarter % 4 + 1, item, cents / 100
    }
  }
  for (quarter = 1; quarter < 8; quarter++)
    printf "%.6f\n", 100 * (exp((logs[quarter] - logs[quarter - 1]) / 200000) - 1) > "expected"
}' > edition/prices.csv

# This takes a few seconds.
timeout 60 "$PROGRAM" release edition --csv > figures
tr -d '"' < figures | grep ',quarterly rate,,' | cut -d, -f4 | diff expected -
