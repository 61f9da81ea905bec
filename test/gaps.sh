#!/bin/sh
# Runs the built program on monthly prices of which 6% are missing, with new weights each year.
set -eu

# check MONTHS CATEGORIES ITEMS PRECISION. The expected rates come from imputing in logarithms.
check() {
  mkdir -p edition
  echo "{\"base_year\": 2016, \"rate_decimals\": 4, \"precision\": $4}" > edition/settings.json
  awk -v months="$1" -v categories="$2" -v items="$3" 'BEGIN {
    print "period,category,item,price"
    print "from,category,weight" > "edition/weights.csv"
    seed = 1
    for (month = 0; month < months; month++) {
      period = sprintf("%d-%02d", 2016 + month / 12, month % 12 + 1)
      before = after = 0
      for (category = 0; category < categories; category++) {
        if (month % 12 == 0) {
          spent[category] = 40 + (month + 1) * (category + 3) % 71
          printf "%s,c%d,%d\n", period, category, spent[category] > "edition/weights.csv"
        }

        sum = counted = gaps = 0
        for (item = category * items; item < (category + 1) * items; item++) {
          seed = seed * 16807 % 2147483647
          if (seed % 100 < 6) {
            if (item in logs) missing[gaps++] = item
            continue
          }
          cents = 1000 + 5 * month + seed % 301
          printf "%s,c%d,i%d,%.2f\n", period, category, item, cents / 100
          if (item in logs) { sum += log(cents) - logs[item]; counted++ }
          logs[item] = log(cents)
        }
        if (month == 0) continue

        for (gap = 0; gap < gaps; gap++) logs[missing[gap]] += sum / counted
        before += spent[category]
        spent[category] *= exp(sum / counted)
        after += spent[category]
      }
      if (month > 0) printf "%.4f\n", 100 * (after / before - 1) > "expected"
    }
  }' > edition/prices.csv

  # This takes a few seconds, and exits with 0 only if every figure is settled.
  timeout 60 "$PROGRAM" release edition --csv > figures
  tr -d '"' < figures | grep ',monthly rate,,' | cut -d, -f4 | diff expected -
}

check 120 90 60 40
check 13 1 50000 1000
