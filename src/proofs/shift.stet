// Shifted jobs have shifted periods, and those have the same pieces of rest.
part of windows

spec fn are_moved(a: [Span], b: [Span], shift: Int) -> Bool {
  a.size == b.size and every at, span in a {
    b[at].start == span.start + shift and b[at].end == span.end + shift
  }
}

spec fn is_moved(from: Minute?, moved: Minute?, shift: Int) -> Bool {
  if from is some(time) {
    moved is some(moved_time) and moved_time == time + shift
  } else {
    moved is none
  }
}

// Each minute of `a` is in `b` once it's shifted.
spec fn moves_into(a: [Span], b: [Span], shift: Int) -> Bool {
  every minute: Int {
    if is_covered(a, minute) { is_covered(b, minute + shift) }
  }
}

proof fn periods_follow_jobs(a: Periods, b: Periods, jobs: [Job], moved: [Job], shift: Int) {
  require a.are_of(jobs), b.are_of(moved), are_shifted(jobs, moved, shift)
  claim are_moved(a.spans, b.spans, shift)

  minutes_decide_spans(a.spans, b.spans, shift)
}

// There's only one way to cover some minutes with spans that have gaps between them.
proof fn minutes_decide_spans(a: [Span], b: [Span], shift: Int) {
  require have_gaps(a), have_gaps(b), moves_into(a, b, shift), moves_into(b, a, -shift)
  claim are_moved(a, b, shift)

  prove if a.last() is some(last) {
    is_covered(a, last.end - 1) and is_covered(b, last.end - 1 + shift)
  }

  prove if b.last() is some(last) {
    is_covered(b, last.end - 1) and is_covered(a, last.end - 1 - shift)
  }

  if a.last() is some(last_a) and b.last() is some(last_b) {
    prove not is_covered(a, last_a.start - 1) and not is_covered(b, last_b.start - 1)
    minutes_decide_spans(a[..a.size - 1], b[..b.size - 1], shift)
  }
}

proof fn moved_days_pass(
  a: [Span],
  b: [Span],
  from: Minute?,
  moved_from: Minute?,
  shift: Int,
  rules: Rules,
) {
  require are_moved(a, b, shift), is_moved(from, moved_from, shift)
  claim if days_pass_after(a, rules, from) { days_pass_after(b, rules, moved_from) }

  if days_pass_after(a, rules, from) {
    prove every end: Int {
      if is_after(end, moved_from) { day_passes(b, rules, end) }
    } by {
      moved_day_passes(a, b, shift, rules, end - shift)
    }
  }
}

proof fn moved_day_passes(a: [Span], b: [Span], shift: Int, rules: Rules, end: Int) {
  require are_moved(a, b, shift), day_passes(a, rules, end)
  claim day_passes(b, rules, end + shift)

  prove pieces(a, rules.min_gap, end - 1440, end)
    == pieces(b, rules.min_gap, end + shift - 1440, end + shift)
}

proof fn moved_job_is_allowed(
  a: [Span],
  b: [Span],
  duty: Span,
  moved: Span,
  shift: Int,
  rules: Rules,
) {
  require have_gaps(a), have_gaps(b), are_moved(a, b, shift)
  require moved.start == duty.start + shift, moved.end == duty.end + shift
  claim if is_allowed(a, rules, duty.start, duty.end) {
    is_allowed(b, rules, moved.start, moved.end)
  }

  (added_a, added_b) = (with_added(a, duty.start, duty.end), with_added(b, moved.start, moved.end))
  any_periods_decide(a, added_a, rules, duty.start, duty.end)
  minutes_decide_spans(added_a, added_b, shift)
  if is_allowed(a, rules, duty.start, duty.end) {
    prove every end in moved.start + 1..moved.end + 1440 { day_passes(added_b, rules, end) } by {
      moved_day_passes(added_a, added_b, shift, rules, end - shift)
    }
  }
}
