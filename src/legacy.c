// The C side of legacy.stet. It only converts between Stet's types and those of legacy/rest.h.
// files: legacy
// cc: -Ilegacy legacy/rest.c
#include <stdlib.h>

#include "rest.h"
#include "stet.h"

// The caller frees the copy.
static struct rest_span *copy_spans(SpanList spans) {
  struct rest_span *copy = calloc(spans.size, sizeof *copy);
  if (!copy && spans.size > 0) abort();
  for (size_t i = 0; i < spans.size; i++) {
    copy[i] = (struct rest_span){.start = spans.data[i].start, .end = spans.data[i].end};
  }
  return copy;
}

static SpanList legacy_build_periods(SpanList jobs) {
  struct rest_span *spans = copy_spans(jobs);
  size_t period_count = rest_build_periods(spans, jobs.size);

  SpanList periods = {0};
  for (size_t i = 0; i < period_count; i++) {
    Span period = {.start = spans[i].start, .end = spans[i].end};
    stet_push(&periods, period);
  }
  free(spans);
  return periods;
}

static ShortDayOrNone legacy_find_short_day(SpanList jobs, int64_t utc_offset, int64_t min_rest) {
  struct rest_span *spans = copy_spans(jobs);
  size_t period_count = rest_build_periods(spans, jobs.size);

  struct rest_day day = {0};
  bool is_found = rest_find_short_day(spans, period_count, utc_offset, min_rest, &day);
  free(spans);
  return (ShortDayOrNone){.is_some = is_found, .value = {.midnight = day.midnight, .rest = day.rest}};
}
