#!/bin/sh
# Runs the built program, $PROGRAM, on real folders, with links, a pipe and awkward names.
set -eu
. "$(dirname "$0")/helpers.sh"

# The last run's table has just the reports that are named on standard input, in that order.
expect_reports() {
  sed '1d; s/,.*//' stdout > names
  diff - names
}

# Links and a pipe are passed over silently, and so is the output folder, even by another name.
mkdir -p lab/1987 lab/done elsewhere
for report in lab/1987/r.txt lab/done/earlier.txt elsewhere/e.txt; do echo Pnma > $report; done
ln -s 1987/r.txt lab/link.txt
ln -s gone lab/broken.txt
ln -s . lab/loop
ln -s ../elsewhere lab/outside
mkfifo lab/pipe.txt
ln -s lab/done shortcut
for out in lab/done shortcut "$PWD/lab/done/."; do
  expect_exit 0 tag lab --out "$out"
  echo lab/1987/r.txt | expect_reports
  test ! -s stderr
done

# None of them is passed over as an argument.
expect_exit 0 tag lab/link.txt lab/outside --out tagged
printf '%s\n' lab/link.txt lab/outside/e.txt | expect_reports
cmp tagged/link.txt tagged/e.txt
expect_exit 1 tag lab lab/done --out lab/done
grep -q 'left out lab/done/earlier.txt: .* an input' stderr

# A link in the output folder leads no copy out of it, and none onto a report.
mkdir linked
ln -s ../elsewhere linked/1987
ln -s lab/1987 1987
for flag in '' --replace; do
  expect_exit 1 tag lab --out linked $flag
  grep -q 'left out lab/1987/r.txt' stderr
  test ! -e elsewhere/r.txt
  expect_exit 1 tag lab --out . $flag
  echo Pnma | cmp - lab/1987/r.txt
done

# Any name will do, and its copy keeps its bytes. A Latin-1 À comes before a UTF-8 é.
for name in ' a' '-b' 'c\\..\\d' '\300' '\303\251' '\364\217\273\274' '\374'; do
  name=$(printf -- "$name")
  mkdir -p "odd/$name"
  echo 'Space group P 21/c' > "odd/$name/$name.txt"
  set -- "$@" "odd/$name/$name.txt"
done

expect_exit 0 samples "$@"
mv stdout one_by_one
expect_exit 0 samples odd
cmp stdout one_by_one
expect_exit 0 tag "$@" --out flat
mv stdout one_by_one
expect_exit 0 tag odd/ --out nested
cmp stdout one_by_one
for report in "$@"; do cmp "nested/${report#odd/}" "flat/${report##*/}"; done

# A deep folder, and a wide one.
deep=$(printf 'd/%.0s' $(seq 300))
mkdir -p "large/$deep"
echo P1 > "large/${deep}r.txt"
for year in $(seq 1980 1999); do
  mkdir "large/$year"
  for number in $(seq 100); do echo P1 > "large/$year/$number.txt"; done
done

printf '%s\n' large/*/*.txt "large/${deep}r.txt" | LC_ALL=C sort > expected
expect_exit 0 samples large
expect_reports < expected
expect_exit 0 tag large --out large/tagged
expect_reports < expected
cmp "large/tagged/${deep}r.txt" large/tagged/1999/100.txt

# Even root can't list a folder whose path is too long. The rest is still done, and done again.
mkdir -p "endless/$(printf "$(printf 'x%.0s' $(seq 200))/%.0s" $(seq 25))"
echo P1 > endless/r.txt
for out in rest rest . .; do
  expect_exit 1 tag endless --out $out
  grep -q "can't list endless/x" stderr
  echo endless/r.txt | expect_reports
done

rm -r endless
