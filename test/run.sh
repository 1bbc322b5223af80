#!/bin/sh
# Tests the built program, $PROGRAM, with real files and processes. It runs in an empty folder.
. "$(dirname "$0")/helpers.sh"

# Blank lines make the grid long, so that a checksum of just one part of it would show.
{ head -n 2 geoid.asc; yes '' | head -n 2000000; tail -n 1 geoid.asc; } > long.asc
mv long.asc geoid.asc
cp geoid.asc original.asc

mkdir camp
observations > camp/early.csv
start
expect_converted early.csv

# A file is left alone for as long as it's open, while those that are moved or linked in go ahead.
exec 3> camp/open.csv
observations >&3
ln -s open.csv camp/alias.csv
observations > moved && mv moved camp/moved.csv
observations > linked && ln linked camp/linked.csv
mkfifo camp/pipe.csv
expect_converted moved.csv
expect_converted linked.csv
test ! -e camp/results/open.csv
test ! -e camp/results/alias.csv
exec 3>&-
expect_converted open.csv
expect_converted alias.csv

# The program has a child that starts the grid module's process, and starts it again after a crash.
grid_module() { pgrep -P "$(pgrep -P $heights)"; }

# The module dies between two files. In large.py, it dies during a conversion and a reload.
kill -KILL "$(grid_module)"
observations > camp/after.csv
expect_converted after.csv

# Touching a file counts as a change, so its removed results are written again. With -h, touch
# only sets the time, and doesn't open it.
rm camp/results/early.csv
: > log
touch -h camp/early.csv
expect_converted early.csv

# expect_one_grid NAME EDIT: the run keeps to its grid, though sed edits the file.
expect_one_grid() {
  sed "$2" original.asc > geoid.asc
  observations > "camp/kept-$1"
  expect_converted "kept-$1"

  # A reload never brings in another grid. The file waits for the next run.
  kill -KILL "$(grid_module)"
  observations > "camp/$1"
  expect_stop 'the grid module keeps failing'
  grep -q 'the grid file has changed' log
  test ! -e "camp/results/$1"

  cp original.asc geoid.asc
  start
  expect_converted "$1"
  test "$(grep -c converted log)" = 1
}

expect_one_grid first-node.csv s/-16/-15/
expect_one_grid last-node.csv s/-19/-10/

# Nor does a reload wait for a pipe that has taken the grid's place.
rm geoid.asc
mkfifo geoid.asc
kill -KILL "$(grid_module)"
observations > camp/piped.csv
expect_stop 'the grid module keeps failing'
grep -q 'a pipe' log
mv original.asc geoid.asc
start
expect_converted piped.csv

mv camp elsewhere
expect_stop 'no such file or folder'
