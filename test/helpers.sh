# What the shell scripts share: a grid, published heights, and ways to run $PROGRAM on camp/.
set -eu

# wait_for TEST...: waits up to a minute for the test to pass.
wait_for() {
  for _ in $(seq 600); do
    if "$@"; then return; fi
    sleep 0.1
  done
  echo "still not true: $*"
  cat log
  exit 1
}

start() {
  : > log
  "$PROGRAM" --grid geoid.asc --published published.csv --tolerance 0.02 camp 2>> log &
  heights=$!
  wait_for grep -q watching log
}

# expect_stop MESSAGE: the program gives this reason, and exits with 1.
expect_stop() {
  wait_for grep -q "$1" log
  status=0
  wait $heights || status=$?
  heights=
  test $status = 1
}

# report ARGUMENT...
report() {
  "$PROGRAM" --grid geoid.asc --published published.csv --tolerance 0.02 --report "$@"
}

# Each name that a report has to leave alone, with the times that it and its contents last changed.
snapshot() { find camp geoid.asc published.csv -printf '%p %s %T@ %C@\n' | sort; }

observations() { printf 'benchmark,latitude,longitude,ellipsoidal_height\nA,40.5,-105.5,100\n'; }

# expect_converted NAME
expect_converted() {
  wait_for grep -q "$1.*: converted" log
  test "$(tail -n +2 "camp/results/$1")" = \
    A,40.500000000,-105.500000000,100.0000,-17.5000,117.5000,117.4900,0.0100,ok
  test "$(grep -c "$1.*: converted" log)" = 1
}

trap 'test -z "${heights:-}" || kill $heights' EXIT
printf '40 254 1 1 2 2 1\n-16 -17\n-18 -19\n' > geoid.asc
printf 'benchmark,height\nA,117.49\n' > published.csv
