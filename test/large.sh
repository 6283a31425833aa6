#!/bin/sh
# Runs the built program, $PROGRAM, on large reports, including ones that could slow a search.
set -eu

line='Sample 12 is in P 21/c, a = 5.43 Å. An earlier fit in P2₁2₁2₁ at 10 Pa was poor.'
yes "$line" | head -n 500000 > prose.txt
yes 'xP 1 21/c 1 P 21/n 21/m 21/ax' | head -n 500000 > near-misses.txt
yes '<sg' | head -n 2000000 | tr -d '\n' > unclosed.txt

"$PROGRAM" tag prose.txt near-misses.txt unclosed.txt --out tagged > table.csv
diff - table.csv <<TABLE
report,group,symbol,settings,mentions
prose.txt,14,P21/c,81,500000
prose.txt,19,P212121,115,500000
near-misses.txt,14,P21/c,82,500000
unclosed.txt,,,,0
TABLE

for report in prose.txt near-misses.txt unclosed.txt; do
  "$PROGRAM" untag "tagged/$report" > untagged
  cmp untagged "$report"
done

"$PROGRAM" untag unclosed.txt > untagged
cmp untagged unclosed.txt
