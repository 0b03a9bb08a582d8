// What it means for a rolling day to keep the rules. None of this runs: the rolling check is proved
// against it. Gap `at` is the one before the period `spans[at]`, and gap `spans.size` is the time
// after the last.
part proofs/far_days, proofs/gaps, proofs/more_work, proofs/new_job, proofs/shift, proofs/windows

import ./jobs { Job, are_shifted, count_rest, has_all_duty_of, is_free, is_in_long_gap, is_on_duty }
import ./periods { Periods, adds_duty, have_gaps, is_clear, is_covered }
import ./rest_rules { Rules, most_in }
import ./spans { Minute, Span, is_after }

pub spec fn is_rest_gap(spans: [Span], min_gap: Int, at: Int) -> Bool {
  if 0 < at < spans.size { spans[at].start - spans[at - 1].end >= min_gap } else { true }
}

// The minutes of rest that one gap gives to `from..to`.
pub spec fn piece(spans: [Span], min_gap: Int, at: Int, from: Int, to: Int) -> Int {
  start = if 0 < at <= spans.size { max(from, spans[at - 1].end) } else { from }
  end = if 0 <= at < spans.size { min(to, spans[at].start) } else { to }
  if is_rest_gap(spans, min_gap, at) { max(end - start, 0) } else { 0 }
}

pub spec fn pieces(spans: [Span], min_gap: Int, from: Int, to: Int) -> [Int] {
  range_list(0, spans.size + 1).map(at => piece(spans, min_gap, at, from, to))
}

pub spec fn is_resting(spans: [Span], min_gap: Int, minute: Int) -> Bool {
  any at in 0..spans.size + 1 { piece(spans, min_gap, at, minute, minute + 1) > 0 }
}

// The pilot has no rest from this minute until `end`, and then begins one.
pub spec fn spell_lasts(spans: [Span], min_gap: Int, minute: Int, end: Int) -> Bool {
  minute < end
    and is_resting(spans, min_gap, end)
    and every working in minute..end { not is_resting(spans, min_gap, working) }
}

// A day that ends during a rest needs only the total, since it's the window that broke that rest.
pub spec fn day_passes(spans: [Span], rules: Rules, end: Int) -> Bool {
  rest = pieces(spans, rules.min_gap, end - 24 * 60, end)
  rest.sum() >= rules.min_rest
    and (is_resting(spans, rules.min_gap, end - 1) or rules.allow_split(rest))
}

pub spec fn all_days_pass(spans: [Span], rules: Rules) -> Bool {
  every end: Int { day_passes(spans, rules, end) }
}

// Every day passes that ends after `from`. With no such time, that's all of them.
pub spec fn days_pass_after(spans: [Span], rules: Rules, from: Minute?) -> Bool {
  every end: Int {
    if is_after(end, from) { day_passes(spans, rules, end) }
  }
}

// Every day passes that holds a minute of `from..to`.
pub spec fn days_pass_around(spans: [Span], rules: Rules, from: Int, to: Int) -> Bool {
  every end in from + 1..to + 24 * 60 { day_passes(spans, rules, end) }
}

// With a new job and its journey home from `from` to `to`, every day that holds a minute of them
// passes.
pub spec fn leaves_rest(spans: [Span], rules: Rules, from: Int, to: Int) -> Bool {
  any added: [Span] {
    adds_duty(added, spans, from, to) and days_pass_around(added, rules, from, to)
  }
}

// The pilot is allowed that job.
pub spec fn is_allowed(spans: [Span], rules: Rules, from: Int, to: Int) -> Bool {
  is_clear(spans, from, to) and leaves_rest(spans, rules, from, to)
}

// Whether `passes` is the right verdict on these jobs, from this time.
pub spec fn is_verdict(passes: Bool, jobs: [Job], rules: Rules, from: Minute?) -> Bool {
  any periods: Periods {
    periods.are_of(jobs) and passes == days_pass_after(periods.spans, rules, from)
  }
}

// Shifting a whole roster, and any time that it's judged from, by the same number of minutes never
// changes its verdict.
pub proof fn shift_keeps_the_verdict(
  jobs: [Job],
  moved: [Job],
  from: Minute?,
  moved_from: Minute?,
  shift: Int,
  rules: Rules,
  passes: Bool,
) {
  require are_shifted(jobs, moved, shift), is_moved(from, moved_from, shift)
  require is_verdict(passes, jobs, rules, from)
  claim not is_verdict(not passes, moved, rules, moved_from)

  prove every a: Periods {
    every b: Periods {
      if a.are_of(jobs) and b.are_of(moved) {
        days_pass_after(a.spans, rules, from) == days_pass_after(b.spans, rules, moved_from)
      }
    }
  } by {
    periods_follow_jobs(a, b, jobs, moved, shift)

    // A pass carries over in each direction.
    moved_days_pass(a.spans, b.spans, from, moved_from, shift, rules)
    moved_days_pass(b.spans, a.spans, moved_from, from, -shift, rules)
  }
}

// More work never turns a failing roster into a passing one.
pub proof fn more_work_never_mends(jobs: [Job], busier: [Job], rules: Rules, from: Minute?) {
  require has_all_duty_of(busier, jobs), is_verdict(false, jobs, rules, from)
  claim not is_verdict(true, busier, rules, from)

  prove every less: Periods {
    every more: Periods {
      if less.are_of(jobs) and more.are_of(busier) and days_pass_after(more.spans, rules, from) {
        days_pass_after(less.spans, rules, from)
      }
    }
  } by {
    less_work_passes(less, more, jobs, busier, rules, from)
  }
}

// A pilot who passes is allowed a new job just if it shares no minute with their duty, and they'd
// still pass with it recorded.
pub proof fn allowed_job_keeps_the_pass(
  before: Periods,
  after: Periods,
  jobs: [Job],
  new_job: Job,
  rules: Rules,
) {
  require before.are_of(jobs), after.are_of(jobs + [new_job]), all_days_pass(before.spans, rules)
  claim is_allowed(before.spans, rules, new_job.start, new_job.home)
    == (is_free(jobs, new_job.start, new_job.home) and all_days_pass(after.spans, rules))

  (from, to) = (new_job.start, new_job.home)
  any_periods_decide(before.spans, after.spans, rules, from, to)
  if days_pass_around(after.spans, rules, from, to) {
    prove every end: Int { day_passes(after.spans, rules, end) } by {
      far_day_passes(before.spans, after.spans, rules, from, to, end)
    }
  }
}

// More work never gives a pilot a start that they didn't have.
pub proof fn more_work_gives_no_start(
  less: Periods,
  more: Periods,
  jobs: [Job],
  busier: [Job],
  duty: Span,
  rules: Rules,
) {
  require less.are_of(jobs), more.are_of(busier), has_all_duty_of(busier, jobs)
  claim if is_allowed(more.spans, rules, duty.start, duty.end) {
    is_allowed(less.spans, rules, duty.start, duty.end)
  }

  less_work_leaves_rest(more.spans, less.spans, rules, duty.start, duty.end, duty.start, duty.end)
}

// Shifting the records and a new job together doesn't change whether it's allowed.
pub proof fn shift_moves_the_starts(
  a: Periods,
  b: Periods,
  jobs: [Job],
  moved: [Job],
  duty: Span,
  moved_duty: Span,
  shift: Int,
  rules: Rules,
) {
  require a.are_of(jobs), b.are_of(moved), are_shifted(jobs, moved, shift)
  require moved_duty.start == duty.start + shift, moved_duty.end == duty.end + shift
  claim is_allowed(a.spans, rules, duty.start, duty.end)
    == is_allowed(b.spans, rules, moved_duty.start, moved_duty.end)

  // Shifted jobs have shifted periods, and a start carries over in each direction.
  periods_follow_jobs(a, b, jobs, moved, shift)
  moved_job_is_allowed(a.spans, b.spans, duty, moved_duty, shift, rules)
  moved_job_is_allowed(b.spans, a.spans, moved_duty, duty, -shift, rules)
}
