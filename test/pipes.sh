#!/bin/bash
# Gives the built program pipes in place of files, which the simulated machine doesn't have.
set -eu

fail() {
  echo "$1: $(cat err)"
  exit 1
}

icemap() { "$PROGRAM" "$@" --threshold 40 --max-side 30; }

printf 'x,y,thickness\n0,-10,50\n0,10,50\n20,-10,30\n20,10,30\n' > holes.csv
printf 'x,y\n0,0\n50,0\n' > road.csv
icemap holes.csv road.csv --map expected.svg --contours expected.csv > expected.txt

# Runs `icemap HOLES ROAD ARGS`, and leaves its exit code in $code. A here-document that's too long
# for a pipe is a file in no folder, as the removed one is.
run() {
  code=0
  cp holes.csv removed.csv
  if [[ $* = *named.pipe* ]]; then timeout 20 cp holes.csv named.pipe & fi
  { rm removed.csv; eval "icemap $*" > out 2> err || code=$?; } 5< removed.csv
  wait
}

cp holes.csv holes.before
cp road.csv road.before
gzip < holes.csv > holes.gz
cp holes.gz gz.before
ln -s holes.csv soft.svg
ln holes.csv hard.svg
mkfifo named.pipe
ln -s named.pipe named.pipe.link

for inputs in '<(cat holes.csv) road.csv' 'holes.csv <(cat road.csv)' \
    '<(gzip -d < holes.gz) <(cat road.csv)' '/dev/fd/0 road.csv < <(cat holes.csv)' \
    '/dev/fd/5 road.csv' '/dev/stdin road.csv < <(cat holes.csv)' \
    'holes.csv /dev/stdin < <(cat road.csv)' '/dev/stdin road.csv <&5' \
    'named.pipe road.csv' 'named.pipe.link road.csv'; do
  # The outputs are as they'd be from files, whether they're new, empty or from an earlier run.
  for before in 'rm -f m.svg c.csv' ': > m.svg; : > c.csv' \
      'head -n 2 expected.svg > m.svg; head -n 1 expected.csv > c.csv'; do
    eval "$before"
    run "$inputs --map m.svg --contours c.csv"
    [ "$code" = 0 ] || fail "$inputs, after $before"
    cmp out expected.txt
    cmp m.svg expected.svg
    cmp c.csv expected.csv
  done

  run "$inputs --map m.svg --contours /dev/stdout"
  cat expected.txt expected.csv | cmp - out

  # No measurements are overwritten, although the program can't see which file feeds a pipe.
  for option in --map --contours; do
    for output in holes.csv road.csv holes.gz soft.svg hard.svg nowhere/../holes.csv; do
      run "$inputs $option $output"
      [ "$code" != 0 ] || fail "$inputs $option $output wasn't refused"
      cmp holes.csv holes.before
      cmp road.csv road.before
      cmp holes.gz gz.before
    done
  done

  rm m.svg
  run "$inputs --map m.svg --contours ./m.svg"
  [ "$code" = 2 ] && [ ! -s out ] && [ ! -e m.svg ] || fail "$inputs, with one file for both outputs"
done

# An input that's named is known to be overwritten. One behind a pipe only may be.
run '<(cat holes.csv) road.csv --map road.csv'
[ "$code" = 2 ] && [ ! -s out ] || fail 'the map over the named input'
run '<(cat holes.csv) road.csv --map holes.csv'
[ "$code" = 3 ] && [ ! -s out ] || fail 'the map over the piped input'
grep -q "holes.csv isn't a map or a contours' file" err || fail 'the wrong message'

code=0
cat holes.csv | icemap /dev/stdin road.csv --map holes.csv > out 2> err || code=$?
[ "$code" = 3 ] && [ ! -s out ] || fail 'the map over the file that feeds /dev/stdin'
grep -q "holes.csv isn't a map or a contours' file" err || fail 'the wrong message'
cmp holes.csv holes.before

# A file that's given as /dev/stdin is no pipe, so it's known to be the input.
run '/dev/stdin road.csv --map holes.csv < holes.csv'
[ "$code" = 2 ] || fail 'the map over the file on /dev/stdin'
echo notes > m.svg
run '/dev/stdin road.csv --map m.svg < holes.csv'
[ "$code" = 3 ] && [ "$(cat m.svg)" = notes ] || fail 'the map over notes'
rm m.svg
run '/dev/stdin road.csv --map m.svg < holes.csv'
cmp m.svg expected.svg

# An output may be a pipe too.
icemap holes.csv road.csv --map /dev/fd/6 6>&1 > out 2> err | cat > piped.svg
cmp out expected.txt
cmp piped.svg expected.svg
