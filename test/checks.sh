# The checks that the scripts here share. This has no #! line, so it isn't run as a test.

# check_rows_add_up TABLES ROWS PARTS checks that each printed row of contributions adds up to its
# last column, and that there are that many rows, with that many contributions in all.
check_rows_add_up() {
  awk -v rows="$2" -v parts="$3" '
    /Contributions/ { inside = 1 }
    /^$/ { inside = 0 }
    inside && /^[0-9]/ {
      gsub(/[.*]/, "")
      sum = 0
      for (column = 2; column < NF; column++) { sum += $column; added++ }
      if (sum == $NF + 0) good++; else print "this row is out: " $0
    }
    END { exit good != rows || added != parts }
  ' "$1"
}

# check_new_base_year EDITION SETTINGS MOVED UNCHANGED compares an edition with a copy that has these
# settings. That many figures have to be put down to the new base year, and the rest be unchanged.
check_new_base_year() {
  cp -R "$1" rebased
  echo "$2" > rebased/settings.json
  timeout 60 "$PROGRAM" compare "$1" rebased > comparison
  printf "Figures by cause\n%${#4}d  new base year\n%d  unchanged\n\n" "$3" "$4" > expected_causes
  head -n 4 comparison | diff expected_causes -
}
