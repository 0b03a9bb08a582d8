// Why it's enough to try the days that end as a rest begins. Each lemma slides a window a minute at
// a time.
part of windows

pub proof fn pieces_count_the_rest(spans: [Span], min_gap: Int, from: Int, to: Int) {
  require have_gaps(spans), from <= to
  claim pieces(spans, min_gap, from, to).sum()
    == range_list(from, to).count(minute => is_resting(spans, min_gap, minute))
  decreases to - from

  if from < to {
    pieces_count_the_rest(spans, min_gap, from, to - 1)
    gaps = range_list(0, spans.size + 1)
    if gaps.find_where(at => piece(spans, min_gap, at, to - 1, to) > 0) is some(grown) {
      sum_differs_at(
        gaps,
        grown,
        at => piece(spans, min_gap, at, from, to),
        at => piece(spans, min_gap, at, from, to - 1),
      )
    } else {
      sum_same(
        gaps,
        at => piece(spans, min_gap, at, from, to),
        at => piece(spans, min_gap, at, from, to - 1),
      )
    }
  }
}

// The days pass that end with one of the first `count` periods, where a rest follows it.
pub spec fn pass_before_rests(spans: [Span], rules: Rules, count: Int) -> Bool {
  every at, span in spans {
    if at < count and is_rest_gap(spans, rules.min_gap, at + 1) {
      day_passes(spans, rules, span.end)
    }
  }
}

// No piece grows as the window's end slides over a time without rest.
pub proof fn work_gives_no_rest(spans: [Span], rules: Rules, end: Int, later_end: Int) {
  require end <= later_end
  require every minute in end..later_end { not is_resting(spans, rules.min_gap, minute) }
  require not is_resting(spans, rules.min_gap, later_end - 1)
  claim if day_passes(spans, rules, later_end) { day_passes(spans, rules, end) }
  decreases later_end - end

  if end < later_end {
    work_gives_no_rest(spans, rules, end + 1, later_end)
    now = pieces(spans, rules.min_gap, end - 1440, end)
    later = pieces(spans, rules.min_gap, end - 1439, end + 1)
    rest_rules.longer_pieces_hold_more(later, now, 1)
    rest_rules.longer_pieces_hold_more(later, now, rules.max_pieces)
  }
}

// Slides the window later, to the next rest.
proof fn working_day_passes(spans: [Span], rules: Rules, end: Int) {
  require have_gaps(spans), pass_before_rests(spans, rules, spans.size)
  require spans.size > 0, not is_resting(spans, rules.min_gap, end - 1)
  claim day_passes(spans, rules, end)
  decreases spans[spans.size - 1].end - end

  if not is_resting(spans, rules.min_gap, end) {
    working_day_passes(spans, rules, end + 1)
    work_gives_no_rest(spans, rules, end, end + 1)
  }
}

// Slides the window earlier, to the start of the rest that it ends in. Its total never grows.
pub proof fn every_day_passes(spans: [Span], rules: Rules, end: Int) {
  require have_gaps(spans), pass_before_rests(spans, rules, spans.size)
  claim day_passes(spans, rules, end)
  decreases if spans.size > 0 { end - spans[0].start } else { 0 }

  if spans.size == 0 or end <= spans[0].start {
    prove pieces(spans, rules.min_gap, end - 1440, end)[0] == 1440
  } else if is_resting(spans, rules.min_gap, end - 1) {
    every_day_passes(spans, rules, end - 1)
    pieces_count_the_rest(spans, rules.min_gap, end - 1440, end)
    pieces_count_the_rest(spans, rules.min_gap, end - 1441, end - 1)
  } else {
    working_day_passes(spans, rules, end)
  }
}

pub proof fn rest_ends_the_spell(spans: [Span], min_gap: Int, at: Int) {
  require have_gaps(spans), 0 <= at < spans.size, is_rest_gap(spans, min_gap, at + 1)
  claim spell_lasts(spans, min_gap, spans[at].end - 1, spans[at].end)
}

pub proof fn spell_ends_with_a_period(spans: [Span], min_gap: Int, end: Int) {
  require is_resting(spans, min_gap, end), not is_resting(spans, min_gap, end - 1)
  claim any at, span in spans { span.end == end and is_rest_gap(spans, min_gap, at + 1) }
}

// Of the days that end after `from`, and by `last_end`, the last passes and so do those that end as
// a rest begins.
pub spec fn key_days_pass(spans: [Span], rules: Rules, from: Int, last_end: Int) -> Bool {
  day_passes(spans, rules, last_end) and every at, span in spans {
    if from < span.end < last_end and is_rest_gap(spans, rules.min_gap, at + 1) {
      day_passes(spans, rules, span.end)
    }
  }
}

// Slides the window later, to the next rest or else to the last day.
proof fn working_day_between_passes(
  spans: [Span],
  rules: Rules,
  from: Int,
  last_end: Int,
  end: Int,
) {
  require have_gaps(spans), key_days_pass(spans, rules, from, last_end), from < end <= last_end
  require not is_resting(spans, rules.min_gap, end - 1)
  claim day_passes(spans, rules, end)
  decreases last_end - end

  if end < last_end and not is_resting(spans, rules.min_gap, end) {
    working_day_between_passes(spans, rules, from, last_end, end + 1)
    work_gives_no_rest(spans, rules, end, end + 1)
  }
}

// Slides the window earlier, to the start of the rest that it ends in, which is after `from`.
pub proof fn day_between_passes(spans: [Span], rules: Rules, from: Int, last_end: Int, end: Int) {
  require have_gaps(spans), key_days_pass(spans, rules, from, last_end), from < end <= last_end
  require not is_resting(spans, rules.min_gap, from)
  claim day_passes(spans, rules, end)
  decreases end - from

  if is_resting(spans, rules.min_gap, end - 1) {
    day_between_passes(spans, rules, from, last_end, end - 1)
    pieces_count_the_rest(spans, rules.min_gap, end - 1440, end)
    pieces_count_the_rest(spans, rules.min_gap, end - 1441, end - 1)
  } else {
    working_day_between_passes(spans, rules, from, last_end, end)
  }
}

// Slides the window earlier, to the start of the rest that it ends in or else to the first day that
// ends after `from`.
pub proof fn later_day_passes(spans: [Span], rules: Rules, from: Int, end: Int) {
  require have_gaps(spans), day_passes(spans, rules, from + 1), from < end
  require every at, span in spans {
    if from < span.end and is_rest_gap(spans, rules.min_gap, at + 1) {
      day_passes(spans, rules, span.end)
    }
  }

  claim day_passes(spans, rules, end)
  decreases end - from

  if not is_resting(spans, rules.min_gap, end - 1) {
    working_day_between_passes(spans, rules, from, spans[spans.size - 1].end, end)
  } else if end > from + 1 {
    later_day_passes(spans, rules, from, end - 1)

    // This day gains a minute of rest on the one before, and loses at most one.
    pieces_count_the_rest(spans, rules.min_gap, end - 1440, end)
    pieces_count_the_rest(spans, rules.min_gap, end - 1441, end - 1)
  }
}
