// The association's rest module. Times are in minutes since 1970 began in UTC.
#ifndef REST_H
#define REST_H

#include <stdbool.h>
#include <stddef.h>
#include <stdint.h>

// The minutes from `start` up to `end`, which isn't one of them. `start` is before `end`.
struct rest_span {
  int64_t start, end;
};

// Turns jobs, in any order, into duty periods, in order of time. Jobs that overlap or touch become
// one period. The periods replace the first of the jobs, and the result is how many there are.
size_t rest_build_periods(struct rest_span *jobs, size_t job_count);

// A calendar day, and the minutes that are left of it once its duty is subtracted.
struct rest_day {
  int64_t midnight, rest;
};

// The daily check. Looks for the first calendar day that has under `min_rest` minutes left, on a
// clock that is `utc_offset` minutes ahead of UTC. If there is one, it sets `*found` and returns
// true. The periods have to come from rest_build_periods.
bool rest_find_short_day(const struct rest_span *periods, size_t period_count, int64_t utc_offset,
                         int64_t min_rest, struct rest_day *found);

#endif
