// Finds the minutes at which a pilot could start a new job.
import ./periods { Periods }
import ./rest_rules { Rules }
import ./rolling
import ./spans { Minute, Span, minutes_per_day }

// `wanted` is the job and its journey home, at the first possible start. Returns each unbroken run
// of allowed starts, in order of time.
pub fn find_starts(periods: Periods, wanted: Span, rules: Rules) -> List<Span> {
  length = wanted.length()
  last_start = wanted.start + minutes_per_day
  all_days = Span {
    start: wanted.start - minutes_per_day,
    end: last_start + length + minutes_per_day,
  }

  nearby = periods.near(all_days, rules.min_gap)

  var free = List<Minute>()
  for start in wanted.start..last_start + 1 {
    if not nearby.overlap(Span { start, end: start + length }) { free.push(start) }
  }

  runs_of(rested_starts(nearby, free, length, rules))
}

// Returns the starts at which every day that holds a minute of the job passes.
//
// Less work never fails a day. So a whole batch of starts is settled at once if the days pass with
// one long job that covers the job at all of them. Otherwise the batch is halved.
fn rested_starts(periods: Periods, starts: [Minute], length: Size, rules: Rules) -> List<Minute> {
  var rested = List<Minute>(), done = 0, batch_size = starts.size, suspect: Minute? = none
  while done < starts.size {
    batch = starts[done..].first_items(batch_size)
    duty = Span { start: batch[0], end: batch[batch.size - 1] + length }
    suspect = rolling.find_failing_day(periods.with_duty(duty), duty, rules, suspect)
    if suspect is none {
      rested.extend(batch)
      done += batch.size
      batch_size = batch.size * 2
    } else if batch.size > 1 {
      batch_size = batch.size / 2
    } else {
      done += 1
    }
  }

  rested
}

fn runs_of(minutes: [Minute]) -> List<Span> {
  var runs = List<Span>()
  for minute in minutes {
    if runs.last() is some(last) and last.end == minute {
      runs[runs.size - 1] = Span { start: last.start, end: minute + 1 }
    } else {
      runs.push(Span { start: minute, end: minute + 1 })
    }
  }

  runs
}
