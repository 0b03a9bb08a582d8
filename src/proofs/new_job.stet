// Whether a new job leaves enough rest only depends on the duty near it, and less duty never hurts.
part of windows

// `busier` has all the duty of `spans` that can matter to a day that holds a minute of `from..to`.
pub spec fn has_nearby_duty_of(
  busier: [Span],
  spans: [Span],
  min_gap: Int,
  from: Int,
  to: Int,
) -> Bool {
  every minute in from - 1440 - min_gap..to + 1440 + min_gap {
    if is_covered(spans, minute) { is_covered(busier, minute) }
  }
}

proof fn clear_time_misses(spans: [Span], from: Int, to: Int, at: Int) {
  require 0 <= at < spans.size, from < to, is_clear(spans, from, to)
  claim to <= spans[at].start or spans[at].end <= from

  prove if from < spans[at].end { is_covered(spans, max(from, spans[at].start)) }
}

proof fn less_duty_leaves_the_rest(busier: [Span], spans: [Span], min_gap: Int, minute: Int) {
  require have_gaps(busier), have_gaps(spans), min_gap >= 1, is_resting(busier, min_gap, minute)
  require every near in minute - min_gap..minute + min_gap {
    if is_covered(spans, near) { is_covered(busier, near) }
  }

  claim is_resting(spans, min_gap, minute)

  // The minimum gap from `from` holds this minute, and has no duty on either roster.
  gap = gap_around(busier, minute)
  from = if gap < busier.size { min(minute, busier[gap].start - min_gap) } else { minute }
  at = gap_around(spans, minute)
  if at < spans.size { clear_time_misses(spans, from, from + min_gap, at) }
}

proof fn less_duty_passes_around(busier: [Span], spans: [Span], rules: Rules, from: Int, to: Int) {
  require have_gaps(busier), have_gaps(spans), days_pass_around(busier, rules, from, to)
  require has_nearby_duty_of(busier, spans, rules.min_gap, from, to)
  claim days_pass_around(spans, rules, from, to)

  prove every minute in from - 1440..to + 1440 {
    if is_resting(busier, rules.min_gap, minute) { is_resting(spans, rules.min_gap, minute) }
  } by {
    less_duty_leaves_the_rest(busier, spans, rules.min_gap, minute)
  }

  prove every end in from + 1..to + 1440 { day_passes(spans, rules, end) } by {
    more_rest_passes(busier, spans, rules, end)
  }
}

// Some periods that `adds_duty` holds of, which shows that there always are some.
spec fn with_added(spans: [Span], from: Minute, to: Minute) -> [Span] {
  claim if have_gaps(spans) and from < to { adds_duty(result, spans, from, to) }
  claim if have_gaps(spans) and from < to {
    every span in result {
      span.end <= to or any known in spans { known.end == span.end }
    }
  }

  if from >= to { return spans }
  last = spans.last() else return [Span { start: from, end: to }]
  earlier = spans[..spans.size - 1]
  if last.end < from {
    spans + [Span { start: from, end: to }]
  } else if to < last.start {
    with_added(earlier, from, to) + [last]
  } else {
    with_added(earlier, min(from, last.start), max(to, last.end))
  }
}

// So they're few enough for an `any` to find them.
proof fn periods_are_few(spans: [Span]) {
  require have_gaps(spans)
  claim if spans.last() is some(last) { spans.size <= last.end + 5_000_000_000 }

  if spans.size > 0 { periods_are_few(spans[..spans.size - 1]) }
}

// It doesn't matter how the periods with the new job were built.
pub proof fn any_periods_decide(spans: [Span], added: [Span], rules: Rules, from: Int, to: Int) {
  require adds_duty(added, spans, from, to)
  claim leaves_rest(spans, rules, from, to) == days_pass_around(added, rules, from, to)

  periods_are_few(added)
  prove every other: [Span] {
    if adds_duty(other, spans, from, to) and days_pass_around(other, rules, from, to) {
      days_pass_around(added, rules, from, to)
    }
  } by {
    less_duty_passes_around(other, added, rules, from, to)
  }
}

// If the long job leaves a busier pilot enough rest, then so does any job inside it.
pub proof fn less_work_leaves_rest(
  busier: [Span],
  spans: [Span],
  rules: Rules,
  long_from: Int,
  long_to: Int,
  from: Minute,
  to: Minute,
) {
  require have_gaps(spans), long_from <= from < to <= long_to
  require has_nearby_duty_of(busier, spans, rules.min_gap, from, to)
  claim if leaves_rest(busier, rules, long_from, long_to) { leaves_rest(spans, rules, from, to) }

  added = with_added(spans, from, to)
  any_periods_decide(spans, added, rules, from, to)
  prove every other: [Span] {
    if adds_duty(other, busier, long_from, long_to)
        and days_pass_around(other, rules, long_from, long_to) {
      days_pass_around(added, rules, from, to)
    }
  } by {
    less_duty_passes_around(other, added, rules, from, to)
  }
}
