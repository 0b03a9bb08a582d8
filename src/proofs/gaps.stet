// Ties what the periods call rest to the records themselves.
part of windows

pub proof fn rest_is_the_long_gaps(periods: Periods, jobs: [Job], min_gap: Int, minute: Int) {
  require periods.are_of(jobs), min_gap >= 1
  claim is_resting(periods.spans, min_gap, minute) == is_in_long_gap(jobs, min_gap, minute)

  spans = periods.spans
  at = spans.find_where(span => span.end > minute) else spans.size
  if is_resting(spans, min_gap, minute) {
    from = if at < spans.size { min(minute, spans[at].start - min_gap) } else { minute }
    prove is_free(jobs, from, from + min_gap)
  } else if minute < spans[at].start {
    // The gap is short, so any `min_gap` minutes in a row reach the duty on one side of it.
    prove is_covered(spans, spans[at].start) and is_on_duty(jobs, spans[at].start)
    prove is_covered(spans, spans[at - 1].end - 1) and is_on_duty(jobs, spans[at - 1].end - 1)
  }
}

pub proof fn pieces_add_up(periods: Periods, jobs: [Job], min_gap: Int, from: Int, to: Int) {
  require periods.are_of(jobs), min_gap >= 1, from <= to
  claim pieces(periods.spans, min_gap, from, to).sum() == count_rest(jobs, min_gap, from, to)

  pieces_count_the_rest(periods.spans, min_gap, from, to)
  prove every minute in from..to {
    is_resting(periods.spans, min_gap, minute) == is_in_long_gap(jobs, min_gap, minute)
  } by {
    rest_is_the_long_gaps(periods, jobs, min_gap, minute)
  }
}
