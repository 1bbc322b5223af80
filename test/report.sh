#!/bin/sh
# Has $PROGRAM report on a real folder, alone and while another copy is watching it.
. "$(dirname "$0")/helpers.sh"

# expect_report CODE LINE: it exits with this code, and has this line below its header.
expect_report() {
  status=0
  report camp > report.csv 2> messages || status=$?
  test $status = "$1"
  test "$(tail -n +2 report.csv)" = "$2"
}

once=A,1,1,,117.5000,117.4900,0.0100,ok,,,occupy
twice=A,2,2,0.0100,117.5050,117.4900,0.0150,ok,,,

mkdir camp
observations > camp/day1.csv
mkfifo camp/pipe.csv
before=$(snapshot)
expect_report 0 $once
test ! -s messages
test "$(snapshot)" = "$before"

# The other copy starts and converts while reports run one after another.
(for _ in $(seq 30); do expect_report 0 $once; sleep 0.1; done) &
reports=$!
start
wait $reports
expect_converted day1.csv

exec 3> camp/day2.csv
observations | sed s/100/100.01/ >&3
expect_report 3 $once
grep -q 'day2.csv.*open for writing' messages
exec 3>&-
expect_report 0 $twice

# A report that's lost doesn't pass for a success.
status=0
report camp > /dev/full 2> messages || status=$?
test $status = 1

observations | sed s/100/100.02/ > outside.csv
ln -s ../outside.csv camp/day3.csv
expect_report 3 $twice
grep -q 'day3.csv.*access is denied' messages
