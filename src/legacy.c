// The C side of legacy.stet. It only converts between Stet's types and those of legacy/rest.h.
// files: legacy
// cc: -Ilegacy legacy/rest.c
#include <stdlib.h>

#include "rest.h"
#include "stet.h"

// The caller frees the items.
static void *allocate(size_t count, size_t size) {
  void *items = calloc(count, size);
  if (!items && count > 0) abort();
  return items;
}

static struct rest_span to_rest_span(Span span) {
  return (struct rest_span){.start = span.start, .end = span.end};
}

static SpanList legacy_build_periods(SpanList jobs) {
  struct rest_span *spans = allocate(jobs.size, sizeof *spans);
  for (size_t i = 0; i < jobs.size; i++) spans[i] = to_rest_span(jobs.data[i]);
  size_t period_count = rest_build_periods(spans, jobs.size);

  SpanList periods = {0};
  for (size_t i = 0; i < period_count; i++) {
    Span period = {.start = spans[i].start, .end = spans[i].end};
    stet_push(&periods, period);
  }
  free(spans);
  return periods;
}

static ShortDayOrNone legacy_find_short_day(ShipTimeList on_ships, int64_t min_rest,
                                            IntOrNone from) {
  struct rest_job *jobs = allocate(on_ships.size, sizeof *jobs);
  struct rest_span *periods = allocate(on_ships.size, sizeof *periods);
  for (size_t i = 0; i < on_ships.size; i++) {
    periods[i] = to_rest_span(on_ships.data[i].span);
    jobs[i] = (struct rest_job){.span = periods[i], .utc_offset = on_ships.data[i].utc_offset};
  }
  size_t period_count = rest_build_periods(periods, on_ships.size);

  struct rest_day day = {0};
  bool is_found = rest_find_short_day(jobs, on_ships.size, periods, period_count, min_rest,
                                      from.is_some ? from.value : INT64_MIN, &day);
  free(periods);
  free(jobs);

  ShortDay short_day = {.midnight = day.midnight, .utc_offset = day.utc_offset, .rest = day.rest};
  return (ShortDayOrNone){.is_some = is_found, .value = short_day};
}
