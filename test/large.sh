#!/bin/sh
# Releases a table of 500 cells over a million returns, and then attacks it.
set -eu

awk 'BEGIN {
  print "id,region,sector,sales"
  for (id = 0; id < 1000000; id++) {
    region = id % 20; sector = int(id / 20) % 25; sales = id * 7 % 997
    print id "," region "," sector "," sales
    total[region, sector] += sales
  }

  for (region = 0; region < 20; region++) for (sector = 0; sector < 25; sector++) {
    print "region = " region " and sector = " sector > "queries"
    printf "%d.00\n", total[region, sector] > "expected"
  }
}' > returns.csv

"$PROGRAM" init office returns.csv --amount sales > /dev/null
"$PROGRAM" batch office < queries > answers
diff expected answers

# Nobody asked for the grand total, but the cells add up to it.
test "$(echo 'id != 765432' | "$PROGRAM" batch office)" = refused
test "$("$PROGRAM" history office | wc -l)" -eq 500
