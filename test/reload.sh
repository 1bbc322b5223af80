#!/bin/sh
# Kills $PROGRAM's grid module between files. It reloads the same grid, or stops if it can't.
. "$(dirname "$0")/helpers.sh"

# Blank lines make the grid long, so that a checksum of just one part of it would show.
{ head -n 2 geoid.asc; yes '' | head -n 2000000; tail -n 1 geoid.asc; } > long.asc
mv long.asc geoid.asc
cp geoid.asc original.asc

mkdir camp
observations > camp/early.csv
start
expect_converted early.csv

# The program has a child that starts the grid module's process, and starts it again after a crash.
grid_module() { pgrep -P "$(pgrep -P $heights)"; }

# The module dies between two files. In large.py, it dies during a conversion and a reload.
kill -KILL "$(grid_module)"
observations > camp/after.csv
expect_converted after.csv

# expect_one_grid NAME EDIT: the run keeps to its grid, though sed edits the file.
expect_one_grid() {
  sed "$2" original.asc > geoid.asc
  observations > "camp/kept-$1"
  expect_converted "kept-$1"

  # A reload never brings in another grid. The file waits for the next run.
  kill -KILL "$(grid_module)"
  observations > "camp/$1"
  expect_stop 'the grid module keeps failing'
  grep -q 'the grid file has changed' log
  test ! -e "camp/results/$1"

  cp original.asc geoid.asc
  start
  expect_converted "$1"
  test "$(grep -c converted log)" = 1
}

expect_one_grid first-node.csv s/-16/-15/
expect_one_grid last-node.csv s/-19/-10/

# Nor does a reload wait for a pipe that has taken the grid's place.
rm geoid.asc
mkfifo geoid.asc
kill -KILL "$(grid_module)"
observations > camp/piped.csv
expect_stop 'the grid module keeps failing'
grep -q 'a pipe' log
mv original.asc geoid.asc
start
expect_converted piped.csv
