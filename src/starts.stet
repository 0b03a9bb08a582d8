// Finds the minutes at which a pilot could start a new job.
import ./periods { Periods, have_gaps, is_clear, is_covered }
import ./rest_rules { Rules }
import ./rolling
import ./spans { Minute, Span, minutes_per_day }
import ./windows { is_allowed, leaves_rest }

// The runs hold each allowed start from `wanted` to 24 hours later, and no other minute. They're in
// order of time, and no two of them touch.
pub spec fn are_the_starts(
  runs: [Span],
  spans: [Span],
  rules: Rules,
  wanted: Int,
  length: Int,
) -> Bool {
  have_gaps(runs) and every start: Int {
    is_covered(runs, start)
      == (wanted <= start <= wanted + 24 * 60 and is_allowed(spans, rules, start, start + length))
  }
}

spec fn are_rising(minutes: [Minute]) -> Bool {
  every later in 0..minutes.size {
    every earlier in 0..later { minutes[earlier] < minutes[later] }
  }
}

// `wanted` is the job and its journey home, at the first possible start. Returns each unbroken run
// of allowed starts, in order of time.
pub fn find_starts(periods: Periods, wanted: Span, rules: Rules) -> List<Span> {
  claim are_the_starts(result, periods.spans, rules, wanted.start, wanted.end - wanted.start)

  length = wanted.length()
  last_start = wanted.start + minutes_per_day
  all_days = Span {
    start: wanted.start - minutes_per_day,
    end: last_start + length + minutes_per_day,
  }

  nearby = periods.near(all_days, rules.min_gap)

  var free = List<Minute>()
  for start in wanted.start..last_start + 1 {
    invariant are_rising(free) and every known in free { wanted.start <= known < start }
    invariant every earlier in wanted.start..start {
      free.has(earlier) == is_clear(periods.spans, earlier, earlier + length)
    }

    if not nearby.overlap(Span { start, end: start + length }) { free.push(start) }
  }

  prove every start in free {
    leaves_rest(nearby.spans, rules, start, start + length)
      == leaves_rest(periods.spans, rules, start, start + length)
  } by {
    end = start + length
    windows.less_work_leaves_rest(nearby.spans, periods.spans, rules, start, end, start, end)
    windows.less_work_leaves_rest(periods.spans, nearby.spans, rules, start, end, start, end)
  }

  runs_of(rested_starts(nearby, free, length, rules))
}

// Returns the starts at which every day that holds a minute of the job passes.
//
// Less work never fails a day. So a whole batch of starts is settled at once if the days pass with
// one long job that covers the job at all of them. Otherwise the batch is halved.
fn rested_starts(periods: Periods, starts: [Minute], length: Size, rules: Rules) -> List<Minute> {
  proved require are_rising(starts) and length > 0
  claim are_rising(result)
  claim every start: Minute {
    result.has(start)
      == (starts.has(start) and leaves_rest(periods.spans, rules, start, start + length))
  }

  var rested = List<Minute>(), done = 0, batch_size = starts.size, suspect: Minute? = none
  while done < starts.size {
    // Each start that's done is settled as if it had been tried alone.
    invariant every start: Minute {
      rested.has(start)
        == (starts[..done].has(start) and leaves_rest(periods.spans, rules, start, start + length))
    }

    invariant every start in rested { done > 0 and start <= starts[done - 1] }

    batch = starts[done..].first_items(batch_size)
    duty = Span { start: batch[0], end: batch[batch.size - 1] + length }
    added = periods.with_duty(duty)
    suspect = rolling.find_failing_day(added, duty, rules, suspect)
    proof windows.any_periods_decide(periods.spans, added.spans, rules, duty.start, duty.end)
    if suspect is none {
      prove every start in batch { leaves_rest(periods.spans, rules, start, start + length) } by {
        spans = periods.spans
        windows.less_work_leaves_rest(
          spans,
          spans,
          rules,
          duty.start,
          duty.end,
          start,
          start + length,
        )
      }

      rested.extend(batch)
      done += batch.size
      batch_size = batch.size * 2
    } else if batch.size > 1 {
      batch_size = batch.size / 2
    } else {
      done += 1
    }
  }

  rested
}

fn runs_of(minutes: [Minute]) -> List<Span> {
  proved require are_rising(minutes)
  claim have_gaps(result)
  claim every minute: Int {
    is_covered(result, minute) == any listed in minutes { listed == minute }
  }

  var runs = List<Span>()
  for at, minute in minutes {
    invariant have_gaps(runs) and every run in runs { at > 0 and run.end <= minutes[at - 1] + 1 }

    if runs.last() is some(last) and last.end == minute {
      runs[runs.size - 1] = Span { start: last.start, end: minute + 1 }
    } else {
      runs.push(Span { start: minute, end: minute + 1 })
    }
  }

  runs
}
