// The association's rest module. Times are in minutes since 1970 began in UTC.
#ifndef REST_H
#define REST_H

#include <stdbool.h>
#include <stddef.h>
#include <stdint.h>

// The minutes from `start` up to `end`, which isn't one of them. `start` is before `end`.
struct rest_span {
  int64_t start, end;
};

// Turns jobs, in any order, into duty periods, in order of time. Jobs that overlap or touch become
// one period. The periods replace the first of the jobs, and the result is how many there are.
size_t rest_build_periods(struct rest_span *jobs, size_t job_count);

// A job's time on the ship, and how many minutes its clock is ahead of UTC.
struct rest_job {
  struct rest_span span;
  int64_t utc_offset;
};

// The 24 hours from a midnight on some clock, and the minutes that are left of them once their duty
// is subtracted.
struct rest_day {
  int64_t midnight, utc_offset, rest;
};

// The daily check. It judges each calendar day in which a job has a minute, on that job's clock. If
// any has under `min_rest` minutes left, it sets `*found` to the one that begins first, or in a tie
// the one with the lowest offset, and returns true. The jobs may be in any order, and the periods
// have to be the ones that rest_build_periods makes of them. Days that end at or before `from` are
// left out, so pass INT64_MIN to judge them all.
bool rest_find_short_day(const struct rest_job *jobs, size_t job_count,
                         const struct rest_span *periods, size_t period_count, int64_t min_rest,
                         int64_t from, struct rest_day *found);

#endif
