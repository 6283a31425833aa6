#!/bin/sh
# Runs the built program, $PROGRAM, on real files and links. It starts in an empty folder.
set -eu

# Runs the program, saves what it prints in stdout and stderr, and checks its exit code.
expect_exit() {
  expected_code=$1
  shift
  code=0
  "$PROGRAM" "$@" > stdout 2> stderr || code=$?
  if [ "$code" != "$expected_code" ]; then
    echo "$*: expected exit code $expected_code, but got $code: $(cat stderr)"
    exit 1
  fi
}

# Both untag and sed give back a report that has Latin-1, a NUL, CR LF and text like a tag.
printf 'P 21/c, a = 5 \305\r\n\000 <sg x>Fd-3m</sg> <s' > report.txt
cp report.txt original
expect_exit 0 tag report.txt --out tagged
grep -aqF '<sg group="14" setting="81">P 21/c</sg>' tagged/report.txt
expect_exit 0 untag tagged/report.txt
cmp stdout original
LC_ALL=C sed -E 's#</?sg[^>]*>##g' tagged/report.txt | cmp - original

# A report isn't replaced, whichever name leads to it.
ln -s . here
expect_exit 1 tag report.txt --out here
mkdir links
ln -s ../report.txt links/report.txt
expect_exit 1 tag report.txt --out links
expect_exit 1 tag links/report.txt --out .
mkdir hard
ln report.txt hard/report.txt
expect_exit 1 tag report.txt --out hard
cmp report.txt original

# Nor is a report that's out of reach by the name given, here through too many links.
mkdir chain elsewhere
ln -s ../report.txt chain/0
for link in $(seq 100); do ln -s $((link - 1)) "chain/$link"; done
echo P1 > elsewhere/report.txt
expect_exit 1 tag chain/100 elsewhere/report.txt --out .
cmp report.txt original

# Nor is a copy, if a link gives it the name of the next one.
echo Pnma > other.txt
mkdir twins
ln -s report.txt twins/other.txt
expect_exit 1 tag report.txt other.txt --out twins
cmp twins/report.txt tagged/report.txt

# The table is UTF-8, and shows a Latin-1 file name as it was meant. The copy keeps the name's bytes.
latin_1_name=$(printf 'M\374ller.txt')
echo Pnma > "$latin_1_name"
expect_exit 0 tag "$latin_1_name" --out tagged
diff - stdout <<TABLE
report,group,symbol,settings,mentions
Müller.txt,62,Pnma,292,1
TABLE
test -f "tagged/$latin_1_name"

expect_exit 0 --help
grep -q usage stdout
