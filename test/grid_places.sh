#!/bin/sh
# Gives $PROGRAM a good grid in places that can't be used.
. "$(dirname "$0")/helpers.sh"

# run GRID OPTION...: a run that's still going after 30 s exits with 124.
run() {
  grid=$1
  shift
  status=0
  timeout 30 "$PROGRAM" --grid "$grid" --published published.csv --tolerance 0.02 "$@" camp \
    > printed 2> messages || status=$?
}

# expect_refused GRID REASON: that's the last thing that it says, whether watching or reporting.
expect_refused() {
  for option in '' --report; do
    run "$1" $option
    if test $status != 1 || test -s printed || test -e camp/results ||
      ! tail -n 1 messages | grep -q "^heights: \"*$1\"*: .*$2"; then
      echo "--grid $1 $option exited with $status"
      cat messages
      exit 1
    fi
  done
}

mkdir camp
observations > camp/day1.csv

ln -s ../geoid.asc camp/geoid.asc
expect_refused camp/geoid.asc 'a link that leads out of the campaign folder'
expect_refused /dev/stdin 'an ordinary file' < geoid.asc
mkfifo pipe
expect_refused pipe 'a pipe'
