#!/bin/sh
# Runs the built program, $PROGRAM, with the real C library. It runs in an empty folder.
set -eu

# Plans the gears with some options changed, saves what's printed in $output, and checks the exit
# code.
output=out
expect_exit() {
  expected_code=$1
  shift
  code=0
  "$PROGRAM" --steel 0.2 --case-depth 0.8 --surface 0.8 --min-potential 0.6 --max-potential 1.1 \
    --max-time 12h --diffusion 2.5e-5 "$@" > "$output" 2> errors || code=$?
  if [ "$code" != "$expected_code" ]; then
    echo "$*: expected exit code $expected_code, but got $code: $(cat out errors)"
    exit 1
  fi
}

expect_text() {
  grep -qF -- "$2" "$1" || { echo "expected '$2' in $1, but got: $(cat "$1")"; exit 1; }
}

expect_exit 0
diff "$(dirname "$0")/printouts/gears.out" out
diff /dev/null errors

expect_exit 0 --transfer 1.3e-4
diff "$(dirname "$0")/printouts/lagging-gears.out" out

expect_exit 0 --step 5m
diff "$(dirname "$0")/printouts/stepped-gears.out" out

expect_exit 1 --max-time 1h
expect_text out 'The obstacle is the case depth'

expect_exit 2 --surface 80
expect_text errors 'from 0 to 2.11'

expect_exit 0 --help
expect_text out usage

# A full disk loses a schedule, an obstacle and the help.
output=/dev/full
expect_exit 4
expect_exit 4 --max-time 1h
expect_exit 4 --help
expect_text errors 'the output is incomplete'
output=out

# The extremes: a run of thousands of years, and the largest and smallest diffusion figures.
expect_exit 0 --max-time 300000000h --case-depth 5000
expect_exit 0 --diffusion 1.7e308
expect_text out 'Warning: this case is much deeper'
expect_text out 'Warning: --diffusion is usually'
expect_exit 1 --max-time 300000000h --diffusion 5e-324

# The slowest search: the levels are as close as they can be, so each round gains very little.
expect_exit 0 --max-time 300000000h --case-depth 3000 --case-carbon 0.201 --surface 0.202 \
  --tolerance 0 --min-potential 0 --max-potential 2.11

# The largest and smallest transfer coefficients, and a long run that only a tiny one needs.
expect_exit 0 --max-time 300000000h --transfer 1.7e308
expect_exit 1 --max-time 300000000h --transfer 5e-324
expect_exit 0 --max-time 300000000h --transfer 1e-8

# With no tolerance, the search tries minute after minute until one lands on the surface carbon.
expect_exit 0 --max-time 100h --transfer 1.3e-4 --tolerance 0

# The slowest search again, with a surface that lags.
expect_exit 0 --max-time 300000000h --case-depth 3000 --case-carbon 0.201 --surface 0.202 \
  --tolerance 0 --min-potential 0 --max-potential 2.11 --transfer 1.3e-4

# The largest step, and the slowest search with a small one.
expect_exit 0 --max-time 300000000h --step 300000000h
expect_exit 0 --max-time 300000000h --step 300000000h --transfer 1.3e-4
expect_exit 0 --max-time 300000000h --case-depth 3000 --case-carbon 0.201 --surface 0.202 \
  --tolerance 0 --min-potential 0 --max-potential 2.11 --transfer 1.3e-4 --step 7m

# A huge step is refused at once, and then the slowest search is made to the minute.
expect_exit 1 --max-time 300000000h --case-depth 4000 --case-carbon 0.201 --surface 0.202 \
  --tolerance 0 --min-potential 0 --max-potential 2.11 --transfer 1.3e-4 --step 150000001h
expect_text out 'Warning: the step is in the way'

# The widest range leaves the most schedules to choose the nearest surface from.
expect_exit 0 --max-time 300000000h --case-depth 5000 --tolerance 2.11 --transfer 1.3e-4
