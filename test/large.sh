#!/bin/sh
# Runs the built program on one roster of a million jobs, newest first. That's three a day for a
# thousand years, so work that grew with the square of the roster would never finish.
set -eu

awk 'BEGIN {
  print "pilot,start,end,journey_home"
  for (year = 2999; year >= 2000; year--) for (month = 12; month >= 1; month--) {
    for (day = 28; day >= 1; day--) for (hour = 14; hour >= 6; hour -= 4) {
      date = sprintf("%d-%02d-%02d", year, month, day)
      journey = (day == 28 && hour == 14) ? 600 : 30  # One breach a month.
      printf "Ann,%sT%02d:00Z,%sT%02d:00Z,%d\n", date, hour, date, hour + 2, journey
    }
  }
}' > jobs.csv

code=0
timeout 60 "$PROGRAM" jobs.csv > out || code=$?
test "$code" = 1
test "$(grep -c 'Window ....-..-28 02:00' out)" = 12000
test "$(tail -n 1 out)" = '1 roster: 1 judged differently, 0 failing both, 0 passing both'
