// Credits each minute of duty to one record, so that a window's duty can be added up by hand even
// where records overlap.
import ./jobs { Job }
import ./spans { Span }

// Minutes of duty that are credited to this job.
pub data Entry { job: Job, span: Span }

// The entries are in order of time, and don't overlap.
pub type Timesheet { pub readonly entries: List<Entry> }

// A minute that several jobs share goes to the one that began first.
pub fn Timesheet.of(jobs: [Job]) -> Timesheet {
  in_order = jobs.sorted_by(job => job.start)
  var entries = List<Entry>()
  for job in in_order {
    start = if entries.last() is some(last) { max(job.start, last.span.end) } else { job.start }
    if start < job.home {
      entries.push(Entry { job, span: Span { start, end: job.home } })
    }
  }

  Timesheet { entries }
}

// Returns the parts of the entries that fall in the window.
pub fn Timesheet.during(self, window: Span) -> List<Entry> {
  first = @entries.partition_point(entry => entry.span.end <= window.start)
  var parts = List<Entry>()
  for at in first..@entries.size {
    Entry { job, span } = @entries[at]
    if span.start >= window.end { break }
    part = Span { start: max(span.start, window.start), end: min(span.end, window.end) }
    parts.push(Entry { job, span: part })
  }

  parts
}

pub fn total_minutes(entries: [Entry]) -> Int { entries.sum(entry => entry.span.length()) }
