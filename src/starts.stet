// Finds the minutes at which a pilot could start a new job.
import ./periods { Periods }
import ./rest_rules { Rules }
import ./rolling
import ./spans { Minute, Span, minutes_per_day }

// `wanted` is the job and its journey home, at the first possible start. Returns each unbroken run
// of allowed starts, in order of time.
pub fn find_starts(periods: Periods, wanted: Span, rules: Rules) -> List<Span> {
  var allowed = List<Minute>()
  for start in wanted.start..wanted.start + minutes_per_day + 1 {
    duty = Span { start, end: start + wanted.length() }
    if periods.overlap(duty) { continue }
    if rolling.find_failing_day(periods.with_duty(duty), duty, rules) is none {
      allowed.push(start)
    }
  }

  runs_of(allowed)
}

fn runs_of(minutes: [Minute]) -> List<Span> {
  var runs = List<Span>()
  for minute in minutes {
    if runs.last() is some(last) and last.end == minute {
      runs[runs.size - 1] = Span { start: last.start, end: minute + 1 }
    } else {
      runs.push(Span { start: minute, end: minute + 1 })
    }
  }

  runs
}
