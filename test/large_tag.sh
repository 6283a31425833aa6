#!/bin/sh
# Runs the built program's tag and untag on large reports, including ones that could slow a search.
set -eu

line='Sample 12 is in P 21/c, a = 5.43 Å. An earlier fit in P2₁2₁2₁ at 10 Pa was poor.'
yes "$line" | head -n 500000 > prose.txt
yes 'xP 1 21/c 1 P 21/n 21/m 21/ax' | head -n 500000 > near-misses.txt
yes '<sg' | head -n 2000000 | tr -d '\n' > unclosed.txt

"$PROGRAM" tag prose.txt near-misses.txt unclosed.txt --out tagged > table.csv
diff - table.csv <<TABLE
report,group,symbol,settings,mentions
prose.txt,14,P21/c,81,500000
prose.txt,19,P212121,115,500000
near-misses.txt,14,P21/c,82,500000
unclosed.txt,,,,0
TABLE

for report in prose.txt near-misses.txt unclosed.txt; do
  "$PROGRAM" untag "tagged/$report" > untagged
  cmp untagged "$report"
done

"$PROGRAM" untag unclosed.txt > untagged
cmp untagged unclosed.txt

# Filling a report into lines, however narrow, doesn't change its table.
line='Sample 12 is in P 21 21 21, or P 32 21, or P 21 / c, with F d -3 m :2 beside it.'
for width in 8 17 72; do
  yes "$line" | head -n 100000 | tr '\n' ' ' | fold -s -w "$width" > filled.txt
  "$PROGRAM" tag filled.txt --out tagged --replace > table.csv
  diff - table.csv <<TABLE
report,group,symbol,settings,mentions
filled.txt,14,P21/c,81,100000
filled.txt,19,P212121,115,100000
filled.txt,154,P3221,443,100000
filled.txt,227,Fd-3m,526,100000
TABLE
  "$PROGRAM" untag tagged/filled.txt > untagged
  cmp untagged filled.txt
done

# A wrap may have any number of spaces, and every line may start a symbol that comes to nothing.
spaces() { head -c 10000000 /dev/zero | tr '\0' ' '; }
{ printf 'P 21'; spaces; echo; spaces; printf '21 21'; spaces; } > wide.txt
yes P | head -n 2000000 > letters.txt
"$PROGRAM" tag wide.txt letters.txt --out tagged > table.csv
diff - table.csv <<TABLE
report,group,symbol,settings,mentions
wide.txt,19,P212121,115,1
letters.txt,,,,0
TABLE

# No-break spaces and Windows dashes, in both encodings. The second run replaces its own copy.
line=$(printf 'P\24021\302\24021 21 at 5 \305, then Pm\2263m, voil\303\240 P1\257.')
yes "$line" | head -n 500000 > mixed.txt
head -c 10000000 /dev/zero | tr '\0' '\240' >> mixed.txt
echo Pnma >> mixed.txt
for _ in first second; do
  "$PROGRAM" tag mixed.txt --out tagged > table.csv
  diff - table.csv <<TABLE
report,group,symbol,settings,mentions
mixed.txt,2,P-1,2,500000
mixed.txt,19,P212121,115,500000
mixed.txt,62,Pnma,292,1
mixed.txt,221,Pm-3m,517,500000
TABLE
done

"$PROGRAM" untag tagged/mixed.txt > untagged
cmp untagged mixed.txt
