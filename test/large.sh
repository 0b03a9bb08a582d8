#!/bin/sh
# Runs the built program on one roster of a million jobs, newest first. That's three a day for a
# thousand years, so work that grew with the square of the roster would never finish.
set -eu

awk 'BEGIN {
  print "pilot,start,end,journey_home"
  for (year = 2999; year >= 2000; year--) for (month = 12; month >= 1; month--) {
    for (day = 28; day >= 1; day--) for (hour = 14; hour >= 6; hour -= 4) {
      date = sprintf("%d-%02d-%02d", year, month, day)
      journey = (day == 28 && hour == 14) ? 600 : 30  # One breach a month.
      printf "Ann,%sT%02d:00Z,%sT%02d:00Z,%d\n", date, hour, date, hour + 2, journey
    }
  }
}' > jobs.csv

code=0
timeout 60 "$PROGRAM" jobs.csv > out || code=$?
test "$code" = 1
test "$(grep -c 'Window ....-..-28 02:00' out)" = 12000
test "$(tail -n 1 out)" = '1 roster: 1 judged differently, 0 failing both, 0 passing both'

code=0
timeout 60 "$PROGRAM" jobs.csv --from 2500-01-01T00:00Z > out || code=$?
test "$code" = 1
test "$(grep -c 'Window ....-..-28 02:00' out)" = 6000

# A million jobs of seven thousand years each, on 1,440 clocks. Judging each one's days in turn
# would never finish either.
awk 'BEGIN {
  print "pilot,start,end,journey_home"
  for (job = 0; job < 1000000; job++) {
    printf "Ann,2000-01-01T00:00+%02d:%02d,9000-01-01T00:00Z,0\n", job / 60 % 24, job % 60
  }
}' > jobs.csv

code=0
timeout 60 "$PROGRAM" jobs.csv --all > out || code=$?
test "$code" = 1
grep -q 'Calendar day 2000-01-01 (UTC+23:59)' out

code=0
timeout 60 "$PROGRAM" jobs.csv --all --from 8000-01-01T00:00Z > out || code=$?
test "$code" = 1
grep -q 'Calendar day 8000-01-01 (UTC+23:59)' out

timeout 60 "$PROGRAM" jobs.csv --min-rest 0 --min-unbroken 0 > out
test "$(cat out)" = '1 roster: 0 judged differently, 0 failing both, 1 passing both'
