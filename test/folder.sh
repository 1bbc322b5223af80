#!/bin/sh
# Tries $PROGRAM on what can turn up in a real campaign folder: links, odd names and bursts.
. "$(dirname "$0")/helpers.sh"

# expect_denied NAME
expect_denied() { wait_for grep -q "$1.*will try again in 60s.*access is denied" log; }

# A link is only followed if it stays inside the folder, whether it was there first or lands later.
mkdir -p camp/old outside/results
observations > outside/day.csv
observations > camp/old/day.csv
ln -s ../outside/day.csv camp/relative.csv
ln -s ../outside camp/door
start
ln -s "$PWD/outside/day.csv" camp/absolute.csv
ln -s door/day.csv camp/indirect.csv
ln -s ../geoid.asc camp/grid.csv  # The program may read this file, but not by this way.
ln -s old/day.csv camp/inside.csv
ln -s "$PWD/camp/old/day.csv" camp/rooted.csv
for name in relative absolute indirect grid; do expect_denied $name.csv; done
expect_converted inside.csv
expect_converted rooted.csv
test "$(echo $(ls -A camp/results))" = 'inside.csv rooted.csv'

# Nor are results written through a link that leads out.
mv camp/results camp/kept
ln -s ../outside/results camp/results
observations > camp/diverted.csv
expect_denied diverted.csv
test -z "$(ls -A outside/results)"
rm camp/results camp/diverted.csv

# One that stays inside will do.
ln -s kept camp/results
observations > camp/redirected.csv
expect_converted redirected.csv
rm camp/results
mv camp/kept camp/results

# Any name will do, even the longest, or one that isn't UTF-8.
set -- "$(printf '%0251d' 0)" "$(printf 'caf\351')" "$(printf 'two\nlines')" 'a\b' '-a b'
for name; do observations > "camp/$name.csv"; done
for name; do wait_for cmp -s "camp/results/$name.csv" camp/results/inside.csv; done

# While the program is held up, a burst overflows the system's queue of events, so nothing tells it
# of the file that lands last.
kill -STOP $heights
seq -f camp/%g.tmp "$(cat /proc/sys/fs/inotify/max_queued_events)" | head -n 100000 | xargs touch
observations > camp/last.csv
kill -CONT $heights
expect_converted last.csv
