#!/bin/sh
# The time for a release should go by the number of prices, however they're divided into categories.
set -eu

# write_edition CATEGORIES PRECISION PRICES writes 120,000 items over five quarters. If the prices
# are "uniform" they all move together, so the averages are exact. If they're "long" they have 15
# decimals, as from a spreadsheet.
write_edition() {
  mkdir -p edition
  echo "{\"base_year\": 2024, \"precision\": $2}" > edition/settings.json
  awk -v categories="$1" -v prices="$3" 'BEGIN {
    print "from,category,weight" > "edition/weights.csv"
    for (category = 0; category < categories; category++)
      printf "2024-Q1,c%d,%d\n", category, category + 1 > "edition/weights.csv"

    print "period,category,item,price"
    row = prices == "long" ? "%d-Q%d,c%d,i%d,%.15f\n" : "%d-Q%d,c%d,i%d,%.2f\n"
    seed = 1
    for (item = 0; item < 120000; item++) {
      for (quarter = 0; quarter < 5; quarter++) {
        seed = seed * 16807 % 2147483647
        price = prices == "uniform" ? (item + 1) * (1 + quarter / 20) : 1 + seed / 21474836
        printf row, 2024 + quarter / 4, quarter % 4 + 1, item % categories, item, price
      }
    }
  }' > edition/prices.csv
}

# The limit comes from a run on this machine, with the same items in 200 categories.
write_edition 200 40 ordinary
start=$(date +%s)
"$PROGRAM" release edition > tables
limit=$((10 * ($(date +%s) - start + 2)))

check() {
  write_edition "$@"
  timeout $limit "$PROGRAM" release edition > tables || {
    echo "categories: $1, precision: $2, prices: $3, limit: $limit s, exit code: $?"
    exit 1
  }
}

check 10 1000 ordinary
check 1 1000 ordinary
check 1 40 ordinary
check 1 40 uniform
check 1 40 long
