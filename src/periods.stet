// Duty periods, from the C module's builder. Nothing is proved about C, so its answer is compared
// with the timesheet before a verdict rests on it.
import ./jobs { Job, is_on_duty }
import ./legacy { Legacy }
import ./spans { Span }
import ./timesheet { Entry, Timesheet, are_in_turn, is_credited }

pub type Periods { pub readonly spans: List<Span> }
  claim have_gaps(@spans)

// The spans are in order of time, with a gap between each two.
pub spec fn have_gaps(spans: [Span]) -> Bool {
  every later in 0..spans.size {
    every earlier in 0..later { spans[earlier].end < spans[later].start }
  }
}

pub spec fn is_covered(spans: [Span], minute: Int) -> Bool {
  any span in spans { span.start <= minute < span.end }
}

pub spec fn is_clear(spans: [Span], from: Int, to: Int) -> Bool {
  every minute in from..to { not is_covered(spans, minute) }
}

// `added` is periods that hold every minute of `spans` and of `from..to`, and no other.
pub spec fn adds_duty(added: [Span], spans: [Span], from: Int, to: Int) -> Bool {
  have_gaps(added) and every minute: Int {
    is_covered(added, minute) == (is_covered(spans, minute) or from <= minute < to)
  }
}

// The periods hold every minute of the jobs, and no other.
pub spec fn Periods.are_of(self, jobs: [Job]) -> Bool {
  every minute: Int { is_covered(@spans, minute) == is_on_duty(jobs, minute) }
}

pub data WrongPeriods {}

pub WrongPeriods is Shown {
  fn text(self) -> Text { "the C module's duty periods don't match the records" }
}

// Each job's journey home is part of its period.
pub fn Periods.build(jobs: [Job]) -> Periods {
  claim if succeeds { result.are_of(jobs) }

  // The right periods are never refused.
  claim if fails {
    any Legacy.build_periods(_) returned built {
      not (have_gaps(built)
        and every minute: Int { is_covered(built, minute) == is_on_duty(jobs, minute) })
    }
  }

  spans = Legacy.build_periods(jobs.map(job => job.with_journey()))
  if not (are_apart(spans) and are_filled_by(spans, Timesheet.of(jobs).entries)) {
    fail WrongPeriods {}
  }

  Periods { spans }
}

// Returns the periods with this duty added. It joins any that it overlaps or touches.
pub fn Periods.with_duty(self, duty: Span) -> Periods {
  claim adds_duty(result.spans, @spans, duty.start, duty.end)

  first = @spans.partition_point(span => span.end < duty.start)
  after = @spans.partition_point(span => span.start <= duty.end)
  joined = if first == after {
    duty
  } else {
    Span { start: min(duty.start, @spans[first].start), end: max(duty.end, @spans[after - 1].end) }
  }

  var spans = List<Span>()
  spans.reserve(@spans.size + 1)
  spans.extend(@spans[..first])
  spans.push(joined)
  spans.extend(@spans[after..])
  Periods { spans }
}

// Returns the periods that come within `margin` minutes of the window.
pub fn Periods.near(self, window: Span, margin: Int) -> Periods {
  claim every minute in window.start - margin..window.end + margin {
    is_covered(result.spans, minute) == is_covered(@spans, minute)
  }

  spans =
    @spans.filter(span => window.start - span.end < margin and span.start - window.end < margin)
  Periods { spans }
}

pub fn Periods.overlap(self, duty: Span) -> Bool {
  claim result == not is_clear(@spans, duty.start, duty.end)

  next = @spans.partition_point(span => span.end <= duty.start)
  prove if next < @spans.size { is_covered(@spans, max(duty.start, @spans[next].start)) }
  next < @spans.size and @spans[next].start < duty.end
}

fn are_apart(spans: [Span]) -> Bool {
  claim result == have_gaps(spans)

  for at in 1..spans.size {
    if spans[at - 1].end >= spans[at].start { return false }
  }

  true
}

// Tests that the entries, laid end to end, make up exactly these spans.
fn are_filled_by(spans: [Span], entries: [Entry]) -> Bool {
  claim if result {
    every minute: Int { is_covered(spans, minute) == is_credited(entries, minute) }
  }

  spec are_right = have_gaps(spans)
    and are_in_turn(entries)
    and every minute: Int { is_covered(spans, minute) == is_credited(entries, minute) }
  claim if are_right { result }

  var used = 0
  for at, span in spans {
    var reached = span.start
    while reached < span.end {
      invariant every minute: Int {
        is_credited(entries[..used], minute)
          == (is_covered(spans[..at], minute) or span.start <= minute < reached)
      }

      // The entries that are used so far end with the last minute that was reached.
      invariant if reached > span.start {
        used > 0 and entries[used - 1].span.end == reached
      } else if at == 0 {
        used == 0
      } else {
        used > 0 and entries[used - 1].span.end == spans[at - 1].end
      }

      prove if are_right {
        is_covered(spans, reached) and not is_covered(spans, span.end)
      }

      prove if are_right and entries.get(used) is some(next) {
        is_credited(entries, next.span.start) and is_covered(spans, next.span.start)
      }

      entry = entries.get(used) else return false
      if entry.span.start != reached or entry.span.end > span.end { return false }
      reached = entry.span.end
      used += 1
    }
  }

  prove if are_right and entries.get(used) is some(next) {
    is_credited(entries, next.span.start) and not is_credited(entries[..used], next.span.start)
  }

  used == entries.size
}
