#!/bin/sh
# Runs the built program, $PROGRAM, while its inputs are moved. A named pipe, `slow`, holds it up.
set -eu

# Goes to a new folder, which has the pipe, the report b.txt and an empty output folder.
new_folder() {
  cd "$(mktemp -d "$top/case.XXXXXX")"
  mkfifo slow
  mkdir out
  echo H3 > b.txt
}

# Starts a run, and returns once it's reading the pipe.
start() {
  "$PROGRAM" tag "$@" --out out --replace > stdout 2> stderr &
  exec 3> slow
}

# Writes a line to the pipe. The run has to leave out b.txt, since out/b.txt is an input with the
# given text, and print the given rows.
finish() {
  echo "$1" >&3
  exec 3>&-
  code=0
  wait $! || code=$?
  echo "$2" | diff - out/b.txt
  test "$code" = 1
  grep -q 'left out b.txt: its copy would replace an input' stderr
  shift 2
  printf '%s\n' report,group,symbol,settings,mentions "$@" | diff - stdout
}

top=$PWD

# A spellings file is put aside, and a new one is started.
new_folder
echo 'H3 = R3:H' > ours.txt
start slow b.txt --spellings ours.txt
mv ours.txt out/b.txt
echo '# new' > ours.txt
finish P3 'H3 = R3:H' slow,143,P3,430,1

# So is a report.
new_folder
echo P1 > a.txt
start a.txt slow b.txt
mv a.txt out/b.txt
echo P2 > a.txt
finish P3 P1 a.txt,1,P1,1,1 slow,143,P3,430,1

# A report has a hard link with a copy's name, and is replaced at its own.
new_folder
echo P1 > a.txt
ln a.txt out/b.txt
start a.txt slow b.txt
sed -i s/P1/P2/ a.txt
finish P3 P1 a.txt,1,P1,1,1 slow,143,P3,430,1

# The run is held up early, by a spellings file. Another one has already been read.
new_folder
echo 'H3 = R3:H' > ours.txt
start b.txt --spellings ours.txt --spellings slow
mv ours.txt out/b.txt
finish '# none' 'H3 = R3:H'

# A report hasn't been read by then, whether it's given or found.
for given in lab/a.txt lab; do
  new_folder
  mkdir lab
  echo P1 > lab/a.txt
  start $given b.txt --spellings slow
  mv lab/a.txt out/b.txt
  echo P2 > lab/a.txt
  finish '# none' P1 lab/a.txt,3,P2,3,1
done
