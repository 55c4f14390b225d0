#!/bin/sh
# Tests the output and exit codes of the built program, $PROGRAM. It runs in an empty folder.
set -eu

# Runs a command, saves what it prints in the files out and err, and checks its exit code.
expect_exit() {
  expected_code=$1
  shift
  code=0
  "$@" > out 2> err || code=$?
  if [ "$code" != "$expected_code" ]; then
    echo "$*: expected exit code $expected_code, but got $code: $(cat err)"
    exit 1
  fi
}

expect_text() {
  grep -qF -- "$2" "$1" || { echo "expected '$2' in $1, but got: $(cat "$1")"; exit 1; }
}

example=$(dirname "$0")/../example

expect_exit 0 "$PROGRAM" --routes "$example/routes.csv" "$example/flights.csv"
diff "$example/report.txt" out

expect_exit 0 "$PROGRAM" --routes "$example/routes.csv" "$example/flights.csv" --tolerance 12
test "$(grep -c ' ok$' out)" = 3

# RW-02 has been serviced since its flag, and hasn't flown again.
expect_exit 0 "$PROGRAM" --routes "$example/routes.csv" "$example/flights.csv" \
  --services "$example/services.csv" --stint 1
test "$(grep -c '^RW-02  *2027.*reads high' out)" = 2
grep -q '^RW-02  *unknown  *0  *0/0  unsure$' out

# 2,010 flights in 402 stints, with uneven altitudes. RW-01 reads 12% low in its last 170.
awk -F, -v OFS=, '
  NR == 1 { print; for (i = 1; i <= NF; i++) if ($i == "airspeed_mps") at = i; next }
  {
    flight = $2
    rest_of_time = substr($3, 5)
    reading = $at
    $6 += NR * 37 % 400 / 100
    for (copy = 0; copy < 335; copy++) {
      $2 = flight "-" copy
      $3 = (2000 + copy) rest_of_time
      $at = $1 == "RW-01" && copy >= 250 ? 0.88 * reading : reading
      print
    }
  }' "$example/flights.csv" > many.csv
expect_exit 0 "$PROGRAM" --routes "$example/routes.csv" many.csv --stint 5 --csv stints
test "$(grep -c '^RW-01,.*,ok$' out)" = 100
test "$(grep -c '^RW-01,.*,reads_low$' out)" = 34
test "$(grep -c '^RW-02,.*,reads_high$' out)" = 134
test "$(grep -c '^RW-03,' out)" = 134
test "$(grep -c '^RW-03,.*,reads_' out)" = 0

# About a million samples: the example's flights, on 1,050 different days and by 150 aircraft.
awk -F, -v OFS=, '
  NR == 1 { print; next }
  {
    aircraft = $1
    rest_of_time = substr($3, 5)
    for (copy = 0; copy < 1050; copy++) {
      $1 = aircraft "-" copy % 50
      $3 = (2000 + copy) rest_of_time
      print
    }
  }' "$example/flights.csv" > large.csv
expect_exit 0 "$PROGRAM" --routes "$example/routes.csv" - < large.csv
expect_text out '999,600 samples: 810,600 in 11,550 cells, 189,000 in launch or landing'
test "$(grep -c SERVICE out)" = 50
test "$(grep -c '^RW-02-.*reads high' out)" = 50

# Just the last copy, which one aircraft of each kind flew. The other 49 flags still stand.
grep '3049-01-05' out | tr -s ' ' > last_winds
expect_exit 0 "$PROGRAM" --routes "$example/routes.csv" large.csv --since 3049-01-05T08:00:00Z
grep -- '-01-05 ' out | tr -s ' ' | diff last_winds -
expect_text out '11,550 cells, 189,000 in launch or landing; 11,539 earlier cells not shown'
test "$(grep -c '^RW-02-.*reads high' out)" = 50
test "$(grep -c ' ok$' out)" = 2
test "$(grep -c ' unknown  *0  *0/0  unsure$' out)" = 98

# The million, with a few meters of noise in the altitudes, so that every cell has shear to allow for.
awk -F, -v OFS=, 'NR > 1 { $6 += NR * 37 % 400 / 100 } { print }' large.csv > uneven.csv
expect_exit 0 "$PROGRAM" --routes "$example/routes.csv" uneven.csv
test "$(grep -c '^RW-02-.*reads high' out)" = 50
test "$(grep -c ' ok$' out)" = 100

expect_exit 1 "$PROGRAM" --routes "$example/routes.csv" "$example/routes.csv"
expect_text err "line 2: aircraft: there's no column with this name"

expect_exit 2 "$PROGRAM" --routes "$example/routes.csv" missing
expect_text err 'no such file or folder'

expect_exit 0 "$PROGRAM" --help
expect_text out usage
