#include "rest.h"

#include <stdlib.h>

enum { MINUTES_PER_DAY = 1440 };

static int compare_starts(const void *left, const void *right) {
  const struct rest_span *a = left, *b = right;
  return (a->start > b->start) - (a->start < b->start);
}

size_t rest_build_periods(struct rest_span *jobs, size_t job_count) {
  if (job_count == 0) return 0;
  qsort(jobs, job_count, sizeof *jobs, compare_starts);

  struct rest_span *period = jobs;
  for (size_t i = 1; i < job_count; i++) {
    if (jobs[i].start > period->end) {
      *++period = jobs[i];
    } else if (jobs[i].end > period->end) {
      period->end = jobs[i].end;
    }
  }
  return (size_t)(period - jobs) + 1;
}

static int64_t midnight_before(int64_t minute, int64_t utc_offset) {
  int64_t into_day = (minute + utc_offset) % MINUTES_PER_DAY;
  if (into_day < 0) into_day += MINUTES_PER_DAY;  // C's remainder is negative before 1970.
  return minute - into_day;
}

bool rest_find_short_day(const struct rest_span *periods, size_t period_count, int64_t utc_offset,
                         int64_t min_rest, struct rest_day *found) {
  size_t next = 0;                 // The first period that isn't all subtracted yet.
  int64_t done_until = INT64_MIN;  // The end of the last day that was checked.
  while (next < period_count) {
    // Days with no duty are skipped.
    int64_t from = periods[next].start > done_until ? periods[next].start : done_until;
    struct rest_day day = {.midnight = midnight_before(from, utc_offset), .rest = MINUTES_PER_DAY};
    done_until = day.midnight + MINUTES_PER_DAY;

    while (next < period_count && periods[next].start < done_until) {
      struct rest_span period = periods[next];
      int64_t start = period.start > day.midnight ? period.start : day.midnight;
      int64_t end = period.end < done_until ? period.end : done_until;
      day.rest -= end - start;
      if (period.end > done_until) break;  // The remainder belongs to the next day.
      next++;
    }

    if (day.rest < min_rest) {
      *found = day;
      return true;
    }
  }
  return false;
}
