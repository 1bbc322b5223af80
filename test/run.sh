#!/bin/sh
# Tests the built program, $PROGRAM, with real files and processes. It runs in an empty folder.
. "$(dirname "$0")/helpers.sh"

mkdir camp
observations > camp/early.csv
start
expect_converted early.csv

# A file is left alone for as long as it's open, while those that are moved or linked in go ahead.
exec 3> camp/open.csv
observations | head -c -3 >&3
observations > moved && mv moved camp/moved.csv
observations > linked && ln linked camp/linked.csv
mkfifo camp/pipe.csv
expect_converted moved.csv
expect_converted linked.csv
test ! -e camp/results/open.csv
observations | tail -c 3 >&3
exec 3>&-
expect_converted open.csv

# The program has a child that starts the grid module's process, and starts it again after a crash.
grid_module() { pgrep -P "$(pgrep -P $heights)"; }

# The module dies between two files.
kill -KILL "$(grid_module)"
observations > camp/after.csv
expect_converted after.csv

# The module dies during a call. A pipe in the grid's place holds it there, as it reloads. The
# runtime may repeat such a call by itself, so it can take a second kill to stop the attempt.
kill_while_reloading() {
  if grep -q 'during.csv.*attempt 1 of 5 was stopped' log; then return; fi
  module=$(grid_module) || return 1
  if ls -l "/proc/$module/fd" 2> /dev/null | grep -q geoid.asc; then kill -KILL "$module"; fi
  return 1
}

mv geoid.asc original.asc
mkfifo geoid.asc
exec 4<> geoid.asc
kill -KILL "$(grid_module)"
observations > camp/during.csv
wait_for kill_while_reloading
cp original.asc restored.asc
mv restored.asc geoid.asc
exec 4>&-
expect_converted during.csv

# A reload never brings in another grid. The file waits for the next run.
sed s/-16/-15/ original.asc > geoid.asc
kill -KILL "$(grid_module)"
observations > camp/later.csv
expect_stop 'the grid module keeps failing'
grep -q 'the grid file has changed' log
test ! -e camp/results/later.csv

cp original.asc geoid.asc
start
expect_converted later.csv
test "$(grep -c converted log)" = 1

mv camp elsewhere
expect_stop 'no such file or folder'
