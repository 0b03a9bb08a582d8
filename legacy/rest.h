// The association's rest module. Times are in minutes since 1970 began in UTC.
#ifndef REST_H
#define REST_H

#include <stddef.h>
#include <stdint.h>

// The minutes from `start` up to `end`, which isn't one of them. `start` is before `end`.
struct rest_span {
  int64_t start, end;
};

// Turns jobs, in any order, into duty periods, in order of time. Jobs that overlap or touch become
// one period. The periods replace the first of the jobs, and the result is how many there are.
size_t rest_build_periods(struct rest_span *jobs, size_t job_count);

#endif
