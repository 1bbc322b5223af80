#!/bin/sh
# Tests the built program, $PROGRAM, with real files. It runs in an empty folder.
set -eu

printf '40 254 1 1 2 2 1\n-16 -17\n-18 -19\n' > geoid.asc
printf 'benchmark,height\nA,117.49\n' > published.csv
mkdir camp
printf 'benchmark,latitude,longitude,ellipsoidal_height\nA,40.5,-105.5,100\n' > camp/day1.csv

"$PROGRAM" --grid geoid.asc --published published.csv --tolerance 0.02 camp
grep -qx 'A,.*,100.0000,-17.5000,117.5000,117.4900,0.0100,ok' camp/results/day1.csv
