#!/bin/sh
# Has $PROGRAM watch a real folder, as files are written, moved, linked and touched there.
. "$(dirname "$0")/helpers.sh"

mkdir camp
observations > camp/early.csv
start
expect_converted early.csv

# A file is left alone for as long as it's open, while those that are moved or linked in go ahead.
exec 3> camp/open.csv
observations >&3
ln -s open.csv camp/alias.csv
observations > moved && mv moved camp/moved.csv
observations > linked && ln linked camp/linked.csv
mkfifo camp/pipe.csv
expect_converted moved.csv
expect_converted linked.csv
test ! -e camp/results/open.csv
test ! -e camp/results/alias.csv
exec 3>&-
expect_converted open.csv
expect_converted alias.csv

# Touching a file counts as a change, so its removed results are written again. With -h, touch
# only sets the time, and doesn't open it.
rm camp/results/early.csv
: > log
touch -h camp/early.csv
expect_converted early.csv

mv camp elsewhere
expect_stop 'no such file or folder'

# The next run passes over all of those, and converts only what's new.
mv elsewhere camp
observations > camp/late.csv
start
expect_converted late.csv
test "$(grep -c converted log)" = 1
