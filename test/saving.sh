#!/bin/sh
# Saves outputs to links, streams and the report's own file, which the simulated disk doesn't show.
set -eu

# The cases redirect both standard streams, so a wrong exit code is told on a copy of this one.
exec 9>&2

icemap() { "$PROGRAM" holes.csv road.csv --threshold 40 --max-side 30 "$@" 9>&-; }

expect_exit() {
  expected=$1
  shift
  code=0
  icemap "$@" || code=$?
  [ "$code" = "$expected" ] || { echo "$*: expected $expected, got $code: $(cat err)" >&9; exit 1; }
}

expect_text() {
  grep -qF -- "$2" "$1" || { echo "expected '$2' in $1, but got: $(cat "$1")"; exit 1; }
}

printf 'x,y,thickness\n0,-10,50\n0,10,50\n20,-10,30\n20,10,30\n' > holes.csv
printf 'x,y\n0,0\n50,0\n' > road.csv

expect_exit 0 --map map.svg --contours lines.csv > out 2> err
expect_text out 'THIN        10.0  20.0    10.0      30.0  (10, 0)      (20, 0)'
expect_text out 'UNMEASURED  20.0  50.0    30.0   unknown  (20, 0)      (50, 0)'
expect_text map.svg '</svg>'
expect_text lines.csv ',40,10.000,-10.000,10,-10,1'

# The measurements can't be overwritten through a link.
cp holes.csv before.csv
ln -s holes.csv soft.svg
ln holes.csv hard.svg
expect_exit 2 --map soft.svg > out 2> err
expect_text err 'would overwrite holes.csv'
expect_exit 2 --contours hard.svg > out 2> err
cmp holes.csv before.csv

# Nor can the map be overwritten through a link that leads nowhere until the map is saved.
ln -s later.csv ahead.svg
expect_exit 2 --map ahead.svg --contours later.csv > out 2> err
expect_text err 'writing later.csv would overwrite ahead.svg'
expect_text ahead.svg '</svg>'

# If nobody reads the report, as after `| head`, no map is saved, and the run has to say so.
mkfifo unread
exec 3<> unread 4> unread 3<&-
expect_exit 3 --map unsaved.svg >&4 2> err
expect_text err 'the report is incomplete'
[ ! -e unsaved.svg ]

# No output replaces the report, under any of its file's names.
expect_exit 0 > out 2> err
cp out report.txt
mkdir folder
ln -s out soft.out
ln out hard.out
for option in --map --contours; do
  for name in out ./out "$PWD/out" folder/../out soft.out hard.out; do
    expect_exit 2 "$option" "$name" > out 2> err
    expect_text err "writing $name would overwrite the report"
    [ ! -s out ]
  done
done

# The refusal comes before anything is printed or saved, so earlier reports are kept too.
cp report.txt log
expect_exit 2 --map early.svg --contours log >> log 2> err
cmp log report.txt
[ ! -e early.svg ]

# An output that's asked for on the report's own stream follows the report, and loses nothing.
for name in /dev/stdout /dev/fd/1; do
  expect_exit 0 --map "$name" > out 2> err
  cat report.txt map.svg | cmp - out
  icemap --map "$name" | cat > out
  cat report.txt map.svg | cmp - out
done

icemap --map /dev/stderr > out 2>&1
cat report.txt map.svg | cmp - out
icemap --map /dev/null > /dev/null

# A stream is added to under any of these names, even if its file holds measurements.
ln -s /dev/stderr errors.link
for name in /dev/stderr /dev/fd/2 /proc/self/fd/2 /dev/fd/5 errors.link; do
  cp holes.csv log
  icemap --map "$name" > out 2>> log 5>&2
  cat holes.csv map.svg | cmp - log
done

for name in /dev/stdout /proc/self/fd/1 /dev/fd/5; do
  cp holes.csv log
  icemap --map "$name" >> log 5>&1
  cat holes.csv report.txt map.svg | cmp - log
done

# Measurements that this run doesn't read are kept under any name, even if they're open as a stream.
cp holes.csv december.csv
ln -s december.csv soft.dec
ln december.csv hard.dec
for option in --map --contours; do
  for name in december.csv "$PWD/december.csv" soft.dec hard.dec /dev/fd/5; do
    expect_exit 3 "$option" "$name" > out 2> err 5>> december.csv
    expect_text err "$name"
    [ ! -s out ]
    cmp holes.csv december.csv
  done
done

# So are those in the file that has the messages.
for name in december.csv soft.dec; do
  expect_exit 3 --map "$name" > out 2>> december.csv
  head -n 5 december.csv | cmp - holes.csv
done
