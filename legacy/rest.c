#include "rest.h"

#include <stdlib.h>

enum { MINUTES_PER_DAY = 1440 };

static int compare_starts(const void *left, const void *right) {
  const struct rest_span *a = left, *b = right;
  return (a->start > b->start) - (a->start < b->start);
}

size_t rest_build_periods(struct rest_span *jobs, size_t job_count) {
  if (job_count == 0) return 0;
  qsort(jobs, job_count, sizeof *jobs, compare_starts);

  struct rest_span *period = jobs;
  for (size_t i = 1; i < job_count; i++) {
    if (jobs[i].start > period->end) {
      *++period = jobs[i];
    } else if (jobs[i].end > period->end) {
      period->end = jobs[i].end;
    }
  }
  return (size_t)(period - jobs) + 1;
}

static int64_t midnight_before(int64_t minute, int64_t utc_offset) {
  int64_t into_day = (minute + utc_offset) % MINUTES_PER_DAY;
  if (into_day < 0) into_day += MINUTES_PER_DAY;  // C's remainder is negative before 1970.
  return minute - into_day;
}

// Returns the index of the first period that ends after this minute, or `period_count`.
static size_t first_ending_after(const struct rest_span *periods, size_t period_count,
                                 int64_t minute) {
  size_t low = 0, high = period_count;
  while (low < high) {
    size_t middle = low + (high - low) / 2;
    if (periods[middle].end > minute) {
      high = middle;
    } else {
      low = middle + 1;
    }
  }
  return low;
}

static int64_t rest_in_day(const struct rest_span *periods, size_t period_count, int64_t midnight) {
  int64_t rest = MINUTES_PER_DAY, day_end = midnight + MINUTES_PER_DAY;
  size_t first = first_ending_after(periods, period_count, midnight);
  for (size_t i = first; i < period_count && periods[i].start < day_end; i++) {
    int64_t start = periods[i].start > midnight ? periods[i].start : midnight;
    int64_t end = periods[i].end < day_end ? periods[i].end : day_end;
    rest -= end - start;
  }
  return rest;
}

static bool comes_before(struct rest_day a, struct rest_day b) {
  return a.midnight != b.midnight ? a.midnight < b.midnight : a.utc_offset < b.utc_offset;
}

bool rest_find_short_day(const struct rest_job *jobs, size_t job_count,
                         const struct rest_span *periods, size_t period_count, int64_t min_rest,
                         int64_t from, struct rest_day *found) {
  // With any other minimum, a day that a job fills is short, so no job has over two days to judge.
  if (min_rest <= 0) return false;

  bool is_found = false;
  int64_t last_passed = INT64_MIN;  // A midnight. The next job is often in the same day.
  for (size_t i = 0; i < job_count; i++) {
    struct rest_job job = jobs[i];
    int64_t first_minute = job.span.start > from ? job.span.start : from;
    struct rest_day day = {.midnight = midnight_before(first_minute, job.utc_offset),
                           .utc_offset = job.utc_offset};
    for (; day.midnight < job.span.end; day.midnight += MINUTES_PER_DAY) {
      if (is_found && !comes_before(day, *found)) break;
      if (day.midnight == last_passed) continue;

      day.rest = rest_in_day(periods, period_count, day.midnight);
      if (day.rest < min_rest) {
        *found = day;
        is_found = true;
      } else {
        last_passed = day.midnight;
      }
    }
  }
  return is_found;
}
