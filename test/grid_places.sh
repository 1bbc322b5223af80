#!/bin/sh
# Names $PROGRAM's grid in every kind of place. It's either used, or promptly refused with a reason.
. "$(dirname "$0")/helpers.sh"

# run GRID OPTION...: a run that's still going after 30 s exits with 124.
run() {
  grid=$1
  shift
  status=0
  timeout 30 "$PROGRAM" --grid "$grid" --published published.csv --tolerance 0.02 "$@" camp \
    > printed 2> messages || status=$?
}

# expect_refused GRID REASON: that's the last thing that it says, whether watching or reporting.
expect_refused() {
  for option in '' --report; do
    run "$1" $option
    if test $status != 1 || test -s printed || test -e camp/results ||
      ! tail -n 1 messages | grep -q "^heights: \"*$1\"*: .*$2"; then
      echo "--grid $1 $option exited with $status"
      cat messages
      exit 1
    fi
  done
}

expect_used() {
  run "$1" --report
  test "$(tail -n +2 printed)" = A,1,1,,117.5000,117.4900,0.0100,ok,,,occupy
  test $status = 0
  test ! -s messages
}

mkdir -p camp/grids
observations > camp/day1.csv

ln -s ../geoid.asc camp/geoid.asc
ln -s "$PWD/geoid.asc" camp/grids/absolute.asc
ln -s .. camp/door
ln -s camp current
for grid in camp/geoid.asc "$PWD/camp/grids/absolute.asc" camp/door/geoid.asc current/geoid.asc; do
  expect_refused "$grid" 'a link that leads out of the campaign folder'
done

for grid in /dev/stdin //dev/./stdin /dev/fd/0 /proc/self/fd/0 /dev/null /dev/zero /sys/kernel; do
  expect_refused $grid 'an ordinary file' < geoid.asc
done
cat geoid.asc | expect_refused /dev/stdin 'an ordinary file'

mkfifo pipe camp/pipe
ln -s pipe link-to-pipe
ln -s /dev/zero link-to-device
python3 -c 'import socket; socket.socket(socket.AF_UNIX).bind("socket")'
for grid in pipe camp/pipe link-to-pipe link-to-device socket; do
  expect_refused $grid 'a pipe'
done

for grid in / . camp camp/grids/; do expect_refused $grid "it's a folder"; done

ln -s nowhere dangling
for grid in absent dangling; do expect_refused $grid 'no such file'; done

# A link that's outside the campaign folder is followed, and so is one that ends up inside it.
mkdir dev
for copy in camp/grids/real.asc dev/geoid.asc; do cp geoid.asc $copy; done
ln -s geoid.asc outside.asc
ln -s grids/real.asc camp/inside.asc
ln -s "$PWD/current/grids/real.asc" camp/back.asc
for grid in outside.asc camp/inside.asc camp/back.asc camp/../geoid.asc dev/geoid.asc; do
  expect_used $grid
done
expect_used "$PWD/dev/geoid.asc"
