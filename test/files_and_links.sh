#!/bin/sh
# Runs the built program, $PROGRAM, on real files: odd bytes and names, links and other things in
# a copy's way, and a rerun that overlaps another.
set -eu
. "$(dirname "$0")/helpers.sh"

# Both untag and sed give back a report that has Latin-1, a NUL, CR LF and text like a tag.
printf 'P 21/c, a = 5 \305\r\n\000 <sg x>Fd-3m</sg> <s' > report.txt
cp report.txt original
expect_exit 0 tag report.txt --out tagged
grep -aqF '<sg group="14" setting="81">P 21/c</sg>' tagged/report.txt
expect_exit 0 untag tagged/report.txt
cmp stdout original
LC_ALL=C sed -E 's#</?sg[^>]*>##g' tagged/report.txt | cmp - original

# A report isn't replaced, whichever name leads to it.
ln -s . here
mkdir links hard
ln -s ../report.txt links/report.txt
ln report.txt hard/report.txt

# Nor is a report that's out of reach by the name given, here through too many links.
mkdir chain elsewhere
ln -s ../report.txt chain/0
for link in $(seq 100); do ln -s $((link - 1)) "chain/$link"; done
echo P1 > elsewhere/report.txt

# Nor is a copy, if a link gives it the name of the next one.
echo Pnma > other.txt
mkdir twins
ln -s report.txt twins/other.txt

for flag in '' --replace; do
  expect_exit 1 tag report.txt --out here $flag
  expect_exit 1 tag report.txt --out links $flag
  expect_exit 1 tag links/report.txt --out . $flag
  expect_exit 1 tag report.txt --out hard $flag
  expect_exit 1 tag chain/100 elsewhere/report.txt --out . $flag
  cmp report.txt original
  expect_exit 1 tag report.txt other.txt --out twins $flag
  cmp twins/report.txt tagged/report.txt
done

# Whatever else has a copy's name stays as it is, and a pipe isn't waited for.
for make in mkfifo mkdir 'ln -s gone' 'ln -s other.txt' 'ln -s ../report.txt' 'ln -s /dev/null'; do
  mkdir taken
  $make taken/other.txt
  ls -li taken > before
  for flag in '' --replace; do
    expect_exit 1 tag other.txt --out taken $flag
    echo "sgtag: left out other.txt: what has its copy's name is not a plain file" | diff - stderr
    ls -li taken | cmp - before
  done
  rm -r taken
done

# Only a plain file needs --replace.
mkdir taken
cp report.txt taken/other.txt
ls -li taken > before
expect_exit 1 tag other.txt --out taken
grep -q 'left out other.txt: .*needs --replace' stderr
ls -li taken | cmp - before

# A rerun overlaps another, which may give its b.txt the inode that the first one's a.txt had.
# Opening the pipe waits until the first has got that far.
echo P1 > a.txt
echo P2 > b.txt
mkfifo slow
expect_exit 0 tag a.txt b.txt --out both
"$PROGRAM" tag a.txt slow b.txt --out both > held_up &
exec 3> slow
expect_exit 0 tag a.txt b.txt --out both
echo P3 >&3
exec 3>&-
wait $!
printf '%s\n' report a.txt b.txt > names
cut -d, -f1 stdout | diff names -
printf '%s\n' report a.txt slow b.txt > names
cut -d, -f1 held_up | diff names -

# The table is UTF-8, and shows a Latin-1 file name as it was meant. The copy keeps the name's bytes.
latin_1_name=$(printf 'M\374ller.txt')
echo Pnma > "$latin_1_name"
expect_exit 0 tag "$latin_1_name" --out tagged
diff - stdout <<TABLE
report,group,symbol,settings,mentions
Müller.txt,62,Pnma,292,1
TABLE
test -f "tagged/$latin_1_name"

# In `samples`, a label and a sample's name may be Latin-1 too.
mkdir only
printf 'Pr\374fling M\366l\nSpace group Pnma\n' > "only/$latin_1_name"
expect_exit 0 samples only "only/$latin_1_name" --label "$(printf 'Pr\374fling')"
diff - stdout <<TABLE
report,sample,group,symbol,settings,lines,check
only/Müller.txt,Möl,62,Pnma,292,2,
only/Müller.txt,Möl,62,Pnma,292,2,
TABLE

expect_exit 0 --help
grep -q usage stdout
