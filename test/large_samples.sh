#!/bin/sh
# Runs the built program's samples command on large reports, including ones that could slow it.
set -eu

header=report,sample,group,symbol,settings,lines,check

# Many samples, with each line ending.
awk 'BEGIN {
  for (i = 0; i < 100000; i++) {
    print "Sample: AW-" i ", second crop"
    print "The absences allow space groups Cc (No. 9) or C2/"
    print "c (No. 14). Atom P1 is split."
  }
}' > lf.txt
awk -v header=$header 'BEGIN {
  print header
  for (i = 0; i < 100000; i++) {
    print "r.txt,AW-" i ",9,Cc,39," 3 * i + 2 ",several"
    print "r.txt,AW-" i ",15,C2/c,90," 3 * i + 2 ",number wrapped several"
  }
}' > expected.csv
for ending in '\n' '\r\n' '\r'; do
  awk -v ORS="$ending" 1 lf.txt > r.txt
  "$PROGRAM" samples r.txt > table.csv
  cmp table.csv expected.csv
done

# Long gaps, lists, numbers and runs of cues are each read only a few times.
run_of() { head -c 5000000 /dev/zero | tr '\0' "$1"; }
on_one_line() { yes "$1" | head -n 500000 | tr -d '\n'; }
{ printf space; run_of ' '; printf group; run_of .; printf P1; run_of ' '; on_one_line 'C2;'; } > gaps.txt
{ printf 'space groups '; on_one_line 'P1, '; printf 'or Pnma #'; run_of 6; } > list.txt
{ run_of '\f'; printf 'Sample: A'; run_of ' '; run_of :; printf ' P1'; } > cues.txt
yes 'Sample: B' | head -n 500000 > headings.txt
"$PROGRAM" samples gaps.txt list.txt cues.txt headings.txt --cue : > table.csv
diff - table.csv <<TABLE
$header
gaps.txt,,1,P1,1,1,
list.txt,,1,P1,1,1,several
list.txt,,62,Pnma,292,1,number several
cues.txt,A,1,P1,1,1,
headings.txt,B,,,,,none
TABLE
