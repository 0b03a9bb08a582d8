#include "rest.h"

#include <stdlib.h>

static int compare_starts(const void *left, const void *right) {
  const struct rest_span *a = left, *b = right;
  return (a->start > b->start) - (a->start < b->start);
}

size_t rest_build_periods(struct rest_span *jobs, size_t job_count) {
  if (job_count == 0) return 0;
  qsort(jobs, job_count, sizeof *jobs, compare_starts);

  struct rest_span *period = jobs;
  for (size_t i = 1; i < job_count; i++) {
    if (jobs[i].start > period->end) {
      *++period = jobs[i];
    } else if (jobs[i].end > period->end) {
      period->end = jobs[i].end;
    }
  }
  return (size_t)(period - jobs) + 1;
}
