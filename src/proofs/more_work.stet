// More work only shortens rests, removes them or cuts them in pieces. Whichever of those pieces are
// chosen, the rests that they were cut from hold as much, and are no more in number.
part of windows

spec fn rests_only_when(busier: [Span], spans: [Span], min_gap: Int, from: Int, to: Int) -> Bool {
  every minute in from..to {
    if is_resting(busier, min_gap, minute) { is_resting(spans, min_gap, minute) }
  }
}

proof fn less_work_passes(
  less: Periods,
  more: Periods,
  jobs: [Job],
  busier: [Job],
  rules: Rules,
  from: Minute?,
) {
  require less.are_of(jobs), more.are_of(busier), has_all_duty_of(busier, jobs)
  require days_pass_after(more.spans, rules, from)
  claim days_pass_after(less.spans, rules, from)

  prove every minute: Int {
    if is_resting(more.spans, rules.min_gap, minute) {
      is_resting(less.spans, rules.min_gap, minute)
    }
  } by {
    // A long gap in the busier roster lies within one in the other.
    rest_is_the_long_gaps(more, busier, rules.min_gap, minute)
    rest_is_the_long_gaps(less, jobs, rules.min_gap, minute)
  }

  prove every end: Int {
    if is_after(end, from) { day_passes(less.spans, rules, end) }
  } by {
    more_rest_passes(more.spans, less.spans, rules, end)
  }
}

proof fn more_rest_passes(busier: [Span], spans: [Span], rules: Rules, end: Int) {
  require have_gaps(busier), have_gaps(spans)
  require rests_only_when(busier, spans, rules.min_gap, end - 1440, end)
  require day_passes(busier, rules, end)
  claim day_passes(spans, rules, end)

  pieces_count_the_rest(busier, rules.min_gap, end - 1440, end)
  pieces_count_the_rest(spans, rules.min_gap, end - 1440, end)
  gaps = busier.size + 1
  cut_rests_hold_less(busier, spans, rules.min_gap, end - 1440, end, gaps, 1)
  cut_rests_hold_less(busier, spans, rules.min_gap, end - 1440, end, gaps, rules.max_pieces)
}

// Chooses among the busier roster's first `gaps` pieces. If the last of those is chosen, the others
// lie in a window that stops where it starts.
proof fn cut_rests_hold_less(
  busier: [Span],
  spans: [Span],
  min_gap: Int,
  from: Int,
  to: Int,
  gaps: Int,
  count: Int,
) {
  require have_gaps(busier), have_gaps(spans), rests_only_when(busier, spans, min_gap, from, to)
  require 0 <= gaps <= busier.size + 1
  claim most_in(pieces(busier, min_gap, from, to)[..gaps], count)
    <= most_in(pieces(spans, min_gap, from, to), count)
  decreases gaps

  rest_rules.more_pieces_hold_more(pieces(spans, min_gap, from, to), count)
  if gaps == 0 or count <= 0 { return }

  last = gaps - 1
  cut_rests_hold_less(busier, spans, min_gap, from, to, last, count)
  length = piece(busier, min_gap, last, from, to)
  if length == 0 {
    cut_rests_hold_less(busier, spans, min_gap, from, to, last, count - 1)
  } else {
    start = if last > 0 { max(from, busier[last - 1].end) } else { from }
    cut_rests_hold_less(busier, spans, min_gap, from, start, last, count - 1)
    unbroken_rest_is_one_piece(spans, min_gap, from, to, start, start + length, count)
  }
}

proof fn unbroken_rest_is_one_piece(
  spans: [Span],
  min_gap: Int,
  from: Int,
  to: Int,
  start: Int,
  end: Int,
  count: Int,
) {
  require have_gaps(spans), from <= start < end <= to, count >= 1
  require every minute in start..end { is_resting(spans, min_gap, minute) }
  claim most_in(pieces(spans, min_gap, from, start), count - 1) + (end - start)
    <= most_in(pieces(spans, min_gap, from, to), count)

  at = spans.find_where(span => span.end > start) else spans.size

  // The next period's first minute isn't rest, so all of `start..end` is in the gap before it.
  prove if at < spans.size {
    not is_resting(spans, min_gap, spans[at].start) and end <= spans[at].start
  }

  rest_rules.grown_piece_can_be_chosen(
    pieces(spans, min_gap, from, start),
    pieces(spans, min_gap, from, to),
    at,
    count,
  )
}
