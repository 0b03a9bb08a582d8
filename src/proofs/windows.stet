// Why it's enough to try a few key days, of all those that end after `from` and by `last_end`. If
// either of those is none, the range has no limit on that side.
part of windows

spec fn is_in_range(end: Int, from: Minute?, last_end: Minute?) -> Bool {
  is_after(end, from) and if last_end is some(last) { end <= last }
}

// The days in the range pass that end just as a rest begins.
pub spec fn pass_before_rests(
  spans: [Span],
  rules: Rules,
  from: Minute?,
  last_end: Minute?,
) -> Bool {
  every at, span in spans {
    if is_in_range(span.end, from, last_end) and is_rest_gap(spans, rules.min_gap, at + 1) {
      day_passes(spans, rules, span.end)
    }
  }
}

// So does the range's last day, and its first if that ends during a rest.
spec fn key_days_pass(spans: [Span], rules: Rules, from: Minute?, last_end: Minute?) -> Bool {
  pass_before_rests(spans, rules, from, last_end)
    and (if last_end is some(last) { day_passes(spans, rules, last) })
    and (if from is some(time) and is_resting(spans, rules.min_gap, time) {
      day_passes(spans, rules, time + 1)
    })
}

// Slides the window earlier, to the start of the rest that it ends in or else to the first day.
pub proof fn key_days_decide(
  spans: [Span],
  rules: Rules,
  from: Minute?,
  last_end: Minute?,
  end: Int,
) {
  require have_gaps(spans), key_days_pass(spans, rules, from, last_end)
  require is_in_range(end, from, last_end)
  claim day_passes(spans, rules, end)
  decreases if spans.size > 0 { end - spans[0].start } else { 0 }

  if spans.size == 0 or end <= spans[0].start {
    prove pieces(spans, rules.min_gap, end - 1440, end)[0] == 1440
  } else if not is_resting(spans, rules.min_gap, end - 1) {
    working_day_passes(spans, rules, from, last_end, end)
  } else if is_after(end - 1, from) {
    key_days_decide(spans, rules, from, last_end, end - 1)

    // This day gains a minute of rest on the one before, and loses at most one.
    pieces_count_the_rest(spans, rules.min_gap, end - 1440, end)
    pieces_count_the_rest(spans, rules.min_gap, end - 1441, end - 1)
  }
}

// Slides the window later, to the next rest or else to the last day.
proof fn working_day_passes(
  spans: [Span],
  rules: Rules,
  from: Minute?,
  last_end: Minute?,
  end: Int,
) {
  require have_gaps(spans), key_days_pass(spans, rules, from, last_end)
  require is_in_range(end, from, last_end), spans.size > 0
  require not is_resting(spans, rules.min_gap, end - 1)
  claim day_passes(spans, rules, end)
  decreases spans[spans.size - 1].end - end

  if is_in_range(end + 1, from, last_end) and not is_resting(spans, rules.min_gap, end) {
    working_day_passes(spans, rules, from, last_end, end + 1)
    work_gives_no_rest(spans, rules, end, end + 1)
  }
}

pub proof fn pieces_count_the_rest(spans: [Span], min_gap: Int, from: Int, to: Int) {
  require have_gaps(spans), from <= to
  claim pieces(spans, min_gap, from, to).sum()
    == range_list(from, to).count(minute => is_resting(spans, min_gap, minute))
  decreases to - from

  if from < to {
    pieces_count_the_rest(spans, min_gap, from, to - 1)
    gaps = range_list(0, spans.size + 1)
    if gaps.find_where(at => piece(spans, min_gap, at, to - 1, to) > 0) is some(grown) {
      sum_differs_at(
        gaps,
        grown,
        at => piece(spans, min_gap, at, from, to),
        at => piece(spans, min_gap, at, from, to - 1),
      )
    } else {
      sum_same(
        gaps,
        at => piece(spans, min_gap, at, from, to),
        at => piece(spans, min_gap, at, from, to - 1),
      )
    }
  }
}

// No piece grows as the window's end slides over a time without rest.
pub proof fn work_gives_no_rest(spans: [Span], rules: Rules, end: Int, later_end: Int) {
  require end <= later_end
  require every minute in end..later_end { not is_resting(spans, rules.min_gap, minute) }
  require not is_resting(spans, rules.min_gap, later_end - 1)
  claim if day_passes(spans, rules, later_end) { day_passes(spans, rules, end) }
  decreases later_end - end

  if end < later_end {
    work_gives_no_rest(spans, rules, end + 1, later_end)
    now = pieces(spans, rules.min_gap, end - 1440, end)
    later = pieces(spans, rules.min_gap, end - 1439, end + 1)
    rest_rules.longer_pieces_hold_more(later, now, 1)
    rest_rules.longer_pieces_hold_more(later, now, rules.max_pieces)
  }
}

pub proof fn rests_end_the_spells(spans: [Span], min_gap: Int) {
  require have_gaps(spans)
  claim every at, span in spans {
    if is_rest_gap(spans, min_gap, at + 1) { spell_lasts(spans, min_gap, span.end - 1, span.end) }
  }
}

pub proof fn spell_ends_with_a_period(spans: [Span], min_gap: Int, end: Int) {
  require is_resting(spans, min_gap, end), not is_resting(spans, min_gap, end - 1)
  claim any at, span in spans { span.end == end and is_rest_gap(spans, min_gap, at + 1) }
}
