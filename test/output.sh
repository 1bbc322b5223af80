#!/bin/sh
# Has $PROGRAM save its report on a real disk, under names that a simulated one doesn't have.
. "$(dirname "$0")/helpers.sh"

# expect_not_saved FILE REASON [CAMPAIGN]
expect_not_saved() {
  status=0
  report --output "$1" "${3:-camp}" > printed 2> messages || status=$?
  test $status = 1
  test ! -s printed
  grep -q "$1.*can't be saved.*$2" messages
}

mkdir camp office
observations > camp/day1.csv
observations > day1.csv  # One case takes this folder for the campaign's.
ln -s ../office/latest.csv camp/latest.txt
report camp > expected.csv
before=$(snapshot)

echo yesterday > office/latest.csv
chmod 640 office/latest.csv
for file in office/latest.csv ./new.csv "$PWD/office/./new.csv"; do
  report --output "$file" camp > printed 2>&1
  test ! -s printed
  cmp expected.csv "$file"
done
test "$(stat -c %a office/latest.csv)" = 640

expect_not_saved ./geoid.asc 'replace the grid'
expect_not_saved "$PWD/published.csv" 'replace the published heights'
expect_not_saved "$PWD/camp/report.csv" 'in the campaign folder'
expect_not_saved report.csv 'in the campaign folder' .
expect_not_saved camp/latest.txt denied

# None of these can be written all at once.
mkfifo pipe
expect_not_saved pipe 'a pipe'
expect_not_saved /dev/stdout 'a device'
expect_not_saved /dev/fd/3 'a device' 3> third
test ! -s third
report --output /dev/null camp

test "$(snapshot)" = "$before"
