// A new job can change a day that holds none of its minutes, by making the gap before or after it
// too short for rest. But such a day only fails if one that holds a minute of the job does.
part of windows

proof fn far_day_passes(spans: [Span], added: [Span], rules: Rules, from: Int, to: Int, end: Int) {
  require have_gaps(spans), from < to, adds_duty(added, spans, from, to)
  require day_passes(spans, rules, end), days_pass_around(added, rules, from, to)
  claim day_passes(added, rules, end)

  if from < end < to + 1440 { return }
  min_gap = rules.min_gap
  if rests_only_when(spans, added, min_gap, end - 1440, end) {
    more_rest_passes(spans, added, rules, end)
    return
  }

  prove every lost in end - 1440..end {
    if is_resting(spans, min_gap, lost) and not is_resting(added, min_gap, lost) {
      day_passes(added, rules, end)
    }
  } by {
    lost_rest_is_beside_the_job(spans, added, min_gap, from, to, lost)
    if end <= from {
      work_gives_no_rest(added, rules, end, from + 1)
    } else {
      day_after_passes(spans, added, rules, from, to, gap_around(added, lost), end)
    }
  }
}

spec fn gap_around(spans: [Span], minute: Int) -> Int {
  spans.find_where(span => span.end > minute) else spans.size
}

// Rest that's lost, but not to the job itself, is in a short gap that begins or ends at the job.
proof fn lost_rest_is_beside_the_job(
  spans: [Span],
  added: [Span],
  min_gap: Int,
  from: Int,
  to: Int,
  lost: Int,
) {
  require have_gaps(spans), from < to, adds_duty(added, spans, from, to), lost < from or to <= lost
  require is_resting(spans, min_gap, lost), not is_resting(added, min_gap, lost)

  spec at = gap_around(added, lost)
  claim 0 < at < added.size
    and added[at - 1].end <= lost < added[at].start
    and not is_rest_gap(added, min_gap, at)
    and if lost < from { added[at].start == from } else { added[at - 1].end == to }

  prove not is_covered(spans, lost)
  (gap_start, gap_end) = (added[at - 1].end, added[at].start)
  prove is_covered(added, gap_start - 1) and is_covered(added, gap_end)
}

// The day begins in the short gap `at`, just after the job.
proof fn day_after_passes(
  spans: [Span],
  added: [Span],
  rules: Rules,
  from: Int,
  to: Int,
  at: Int,
  end: Int,
) {
  require have_gaps(spans), from < to, adds_duty(added, spans, from, to)
  require 0 < at < added.size, not is_rest_gap(added, rules.min_gap, at)
  require added[at - 1].end == to, to <= end - 1440 < added[at].start
  require day_passes(spans, rules, end), day_passes(added, rules, to + 1439)
  claim day_passes(added, rules, end)

  (min_gap, next_start) = (rules.min_gap, added[at].start)
  last_with_job = pieces(added, min_gap, to - 1, to + 1439)
  rest = pieces(added, min_gap, end - 1440, end)
  prove rest == pieces(added, min_gap, next_start, end)
  rest_rules.longer_pieces_hold_more(last_with_job, rest, 1)
  rest_rules.longer_pieces_hold_more(last_with_job, rest, rules.max_pieces)
  if is_resting(added, min_gap, end - 1) or not is_resting(added, min_gap, to + 1438) { return }

  // The job's last day only needed the total, and this one needs more. But it has a whole rest.
  prove next_start <= to + 1438
  prove every minute in next_start..end {
    is_resting(spans, min_gap, minute) == is_resting(added, min_gap, minute)
  } by {
    if is_resting(added, min_gap, minute) {
      less_duty_leaves_the_rest(added, spans, min_gap, minute)
    } else if is_resting(spans, min_gap, minute) {
      lost_rest_is_beside_the_job(spans, added, min_gap, from, to, minute)
    }
  }

  pieces_count_the_rest(spans, min_gap, next_start, end)
  pieces_count_the_rest(added, min_gap, next_start, end)
  prove rest.sum() > 0
  prove is_covered(added, next_start) and is_covered(spans, next_start)
  prove is_clear(added, end - 1440, next_start)
  short_first_piece_is_spare(spans, rules, end - 1440, next_start, end)
  cut_rests_hold_less(spans, added, min_gap, next_start, end, spans.size + 1, 1)
  cut_rests_hold_less(spans, added, min_gap, next_start, end, spans.size + 1, rules.max_pieces)
}

// A first piece that's under the minimum gap is shorter than any whole rest.
proof fn short_first_piece_is_spare(
  spans: [Span],
  rules: Rules,
  start: Int,
  next_start: Int,
  end: Int,
) {
  spec whole_rests = pieces(spans, rules.min_gap, next_start, end)

  require have_gaps(spans), start < next_start < end, next_start - start < rules.min_gap
  require is_clear(spans, start, next_start), is_covered(spans, next_start)
  require not is_resting(spans, rules.min_gap, end - 1)
  require rules.allow_split(pieces(spans, rules.min_gap, start, end))
  require whole_rests.sum() >= max(rules.min_rest, 1)

  claim rules.allow_split(whole_rests)

  at = gap_around(spans, next_start)
  clear_time_misses(spans, start, next_start, at)
  prove spans[at].start == next_start and (at == 0 or spans[at - 1].end <= start)
  prove every gap, length in whole_rests { length == 0 or length >= rules.min_gap } by {
    prove piece(spans, rules.min_gap, gap, end - 1, end) == 0
  }

  rest = pieces(spans, rules.min_gap, start, end)
  rest_rules.shortest_piece_is_spare(whole_rests, rest, at, 1)
  rest_rules.shortest_piece_is_spare(whole_rests, rest, at, rules.max_pieces)
}
