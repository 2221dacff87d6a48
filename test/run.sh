#!/bin/sh
# Tests the output and exit codes of the built program, $PROGRAM. It runs in an empty folder.
set -eu

# Runs a command, saves what it prints in the files out and err, and checks its exit code.
expect_exit() {
  expected_code=$1
  shift
  code=0
  "$@" > out 2> err || code=$?
  if [ "$code" != "$expected_code" ]; then
    echo "$*: expected exit code $expected_code, but got $code: $(cat err)"
    exit 1
  fi
}

expect_text() {
  grep -qF -- "$2" "$1" || { echo "expected '$2' in $1, but got: $(cat "$1")"; exit 1; }
}

printf 'meter,start,minutes,import_kwh\nA,2026-07-14 18:00,60,12\nA,2026-07-14 19:00,60,12\n' > readings
printf 'meter,transformer,from\nA,T1,2020-01-01\n' > connections
printf 'transformer,season_start,kva\nT1,01-01,10\n' > ratings
expect_exit 0 "$PROGRAM" readings -c connections -r ratings
expect_text out 'T1           confirmed   40.0'

expect_exit 2 "$PROGRAM" missing -c connections -r ratings
expect_text err 'no such file or folder'

expect_exit 0 "$PROGRAM" --help
expect_text out usage

# The example in README.md.
sample=$(dirname "$0")/../sample
expect_exit 0 "$PROGRAM" "$sample/readings.csv" -c "$sample/connections.csv" \
  -r "$sample/ratings.csv" -z America/Chicago
expect_text out '1  T-ELM        confirmed  154.8'
expect_text out '2  T-OAK        suspected   98.2'
expect_text out 'oak-3  9.38  44.6%  estimated'

# The plan in README.md.
expect_exit 0 "$PROGRAM" "$sample/readings.csv" -c "$sample/connections.csv" \
  -r "$sample/ratings.csv" -z America/Chicago \
  --sizes "$sample/sizes.csv" --cars 1 --charging 18:00-07:00
expect_text out '2  T-OAK        suspected     -  37.5 kVA      2    75.3%  25 kVA'
expect_text out 'Order 37.5 kVA             2                     1'
