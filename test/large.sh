#!/bin/sh
# Releases a table of 500 cells over a million returns, and then attacks it. Then it
# publishes one of 800 lines.
set -eu

awk 'BEGIN {
  print "id,region,sector,sales"
  for (id = 0; id < 1000000; id++) {
    region = id % 20; sector = int(id / 20) % 25; sales = id * 7 % 997
    print id "," region "," sector "," sales
    total[region, sector] += sales
  }

  for (region = 0; region < 20; region++) for (sector = 0; sector < 25; sector++) {
    print "region = " region " and sector = " sector > "queries"
    printf "%d.00\n", total[region, sector] > "expected"
  }
}' > returns.csv

"$PROGRAM" init office returns.csv --amount sales > /dev/null
"$PROGRAM" batch office < queries > answers
diff expected answers

# Nobody asked for the grand total, but the cells add up to it.
test "$(echo 'id != 765432' | "$PROGRAM" batch office)" = refused
test "$("$PROGRAM" history office | wc -l)" -eq 500

# Each region has 31 cells of over 1,300 records, but the first has one of two records.
awk 'BEGIN {
  print "region,sector,sales"
  for (id = 0; id < 1000000; id++) {
    region = 10 + id % 24; sector = 10 + int(id / 24) % 31; sales = id * 7 % 997
    if (region == 10 && sector == 10 && id > 744) sector = 11
    print region "," sector "," sales
    add(region, sector); add(region, "(all)"); add("(all)", sector); add("(all)", "(all)")
  }

  print "region,sector,records,total" > "expected"
  for (row = 10; row <= 34; row++) for (column = 10; column <= 41; column++) {
    line = (row == 34 ? "(all)" : row) "," (column == 41 ? "(all)" : column)
    printf "%s,%d,%d.00\n", line, count[line], total[line] > "expected"
  }
}

function add(region, sector) { count[region "," sector]++; total[region "," sector] += sales }
' > returns.csv

"$PROGRAM" init press returns.csv --amount sales > /dev/null
"$PROGRAM" table press region sector --least 3 --preview > preview
"$PROGRAM" table press region sector --least 3 > published
sed 's/,[0-9]*\.00$/,shown/' published | diff - preview

# The small cell takes three others with it, at the corners of a rectangle.
test "$(grep withheld published | cut -d, -f1,2 | tr '\n' ' ')" = "10,10 10,40 33,10 33,40 "
sed -E 's/^((10|33),(10|40),[0-9]+),.*/\1,withheld/' expected | diff - published
test "$("$PROGRAM" history press | wc -l)" -eq 796

# The footer adds up those four.
"$PROGRAM" table press region sector --least 3 --rest > with_footer
awk -F, '/^(10|33),(10|40),/ { count += $3; total += $4 }
  END { printf "(rest),(rest),%d,%d.00\n", count, total }' expected > footer
cat published footer | diff - with_footer
test "$("$PROGRAM" history press | wc -l)" -eq 796
