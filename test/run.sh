#!/bin/sh
# Tests the output and exit codes of the built program, $PROGRAM. It runs in an empty folder.
set -eu

# Runs a command, saves what it prints in the files out and err, and checks its exit code.
expect_exit() {
  expected_code=$1
  shift
  code=0
  "$@" > out 2> err || code=$?
  if [ "$code" != "$expected_code" ]; then
    echo "$*: expected exit code $expected_code, but got $code: $(cat err)"
    exit 1
  fi
}

expect_text() {
  grep -qF -- "$2" "$1" || { echo "expected '$2' in $1, but got: $(cat "$1")"; exit 1; }
}

example=$(dirname "$0")/../example

expect_exit 0 "$PROGRAM" --routes "$example/routes.csv" "$example/flights.csv"
diff "$example/report.txt" out

expect_exit 0 "$PROGRAM" --routes "$example/routes.csv" "$example/flights.csv" --tolerance 12
test "$(grep -c ' ok$' out)" = 3

# About a million samples: the example's flights, on 1,050 different days and by 150 aircraft.
awk -F, -v OFS=, '
  NR == 1 { print; next }
  {
    aircraft = $1
    rest_of_time = substr($3, 5)
    for (copy = 0; copy < 1050; copy++) {
      $1 = aircraft "-" copy % 50
      $3 = (2000 + copy) rest_of_time
      print
    }
  }' "$example/flights.csv" > large.csv
expect_exit 0 "$PROGRAM" --routes "$example/routes.csv" - < large.csv
expect_text out '999,600 samples: 810,600 in 11,550 cells, 189,000 in launch or landing'
test "$(grep -c SERVICE out)" = 50
test "$(grep -c '^RW-02-.*reads high' out)" = 50

# The same, with a few meters of noise in the altitudes, so that every cell has shear to allow for.
awk -F, -v OFS=, 'NR > 1 { $6 += NR * 37 % 400 / 100 } { print }' large.csv > uneven.csv
expect_exit 0 "$PROGRAM" --routes "$example/routes.csv" uneven.csv
test "$(grep -c '^RW-02-.*reads high' out)" = 50
test "$(grep -c ' ok$' out)" = 100

expect_exit 1 "$PROGRAM" --routes "$example/routes.csv" "$example/routes.csv"
expect_text err "line 2: aircraft: there's no column with this name"

expect_exit 2 "$PROGRAM" --routes "$example/routes.csv" missing
expect_text err 'no such file or folder'

expect_exit 0 "$PROGRAM" --help
expect_text out usage
