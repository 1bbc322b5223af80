#!/bin/sh
# However the campaign folder goes away, $PROGRAM stops, and doesn't go on watching nothing.
. "$(dirname "$0")/helpers.sh"

# The system doesn't report this removal, since the program has the folder open to lock it.
mkdir camp
start
rmdir camp
expect_stop 'no such file or folder'

# Nor does it report that the path now leads to another folder.
mkdir -p season/camp
ln -s season/camp camp
start
mv season last-season
mkdir -p season/camp
observations > camp/day1.csv
expect_stop 'no such file or folder'

start
expect_converted day1.csv
