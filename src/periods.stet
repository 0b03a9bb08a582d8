// Duty periods, from the C module's builder. Nothing is proved about C, so its answer is compared
// with the timesheet before a verdict rests on it.
import ./jobs { Job }
import ./legacy { Legacy }
import ./spans { Span }
import ./timesheet { Entry, Timesheet }

// The spans are in order of time, with a gap between each two.
pub type Periods { pub readonly spans: List<Span> }

pub data WrongPeriods {}

// Each job's journey home is part of its period.
pub fn Periods.build(jobs: [Job]) -> Periods {
  spans = Legacy.build_periods(jobs.map(job => job.with_journey()))
  if not (are_apart(spans) and are_filled_by(spans, Timesheet.of(jobs).entries)) {
    fail WrongPeriods {}
  }

  Periods { spans }
}

fn are_apart(spans: [Span]) -> Bool {
  for at in 1..spans.size {
    if spans[at - 1].end >= spans[at].start { return false }
  }

  true
}

// Tests that the entries, laid end to end, make up exactly these spans.
fn are_filled_by(spans: [Span], entries: [Entry]) -> Bool {
  var used = 0
  for span in spans {
    var reached = span.start
    while reached < span.end {
      entry = entries.get(used) else return false
      if entry.span.start != reached or entry.span.end > span.end { return false }
      reached = entry.span.end
      used += 1
    }
  }

  used == entries.size
}
