#!/bin/sh
# Asks the built program who of 3,000 pilots can take a job. They have a million between them.
set -eu

# Each pilot has thirteen short jobs a day with a rest after each, so each start has many days to
# judge. One in three is also booked for a long job, which rules out every start.
awk 'BEGIN {
  print "pilot,start,end,journey_home"
  for (day = 1; day <= 26; day++) for (job = 0; job < 13; job++) {
    start = sprintf("2027-01-%02dT%02d:%02d", day, job, job)
    end = sprintf("2027-01-%02dT%02d:%02d", day, job, job + 1)
    for (pilot = 0; pilot < 3000; pilot++) printf "Pilot %d,%sZ,%sZ,0\n", pilot, start, end
  }
  for (pilot = 0; pilot < 3000; pilot += 3) {
    printf "Pilot %d,2027-01-13T06:00Z,2027-01-15T06:00Z,0\n", pilot
  }
}' > jobs.csv

timeout 30 "$PROGRAM" jobs.csv --job-at 2027-01-13T00:10Z --job-minutes 1 --job-home 0 --why > out
test "$(grep -c '^  Window 2027-01-14 06:07 to 2027-01-15 06:07' out)" = 1000
test "$(tail -n 1 out)" = '3000 pilots: 2000 on time, 0 late, 1000 not within 24 hours'
