// Credits each minute of duty to one record, so that a window's duty can be added up by hand even
// where records overlap.
import ./jobs { Job, count_duty, is_on_duty }
import ./spans { Minute, Span }

// Minutes of duty that are credited to this job.
pub data Entry { job: Job, span: Span }

pub type Timesheet { pub readonly entries: List<Entry>, pub readonly jobs: ProofOnly<List<Job>> }
  claim are_in_turn(@entries) and are_from(@entries, @jobs) and go_to_first_begun(@entries, @jobs)
  claim every minute: Int { is_credited(@entries, minute) == is_on_duty(@jobs, minute) }

// Each entry ends before any later one begins.
pub spec fn are_in_turn(entries: [Entry]) -> Bool {
  every later in 0..entries.size {
    every earlier in 0..later { entries[earlier].span.end <= entries[later].span.start }
  }
}

pub spec fn is_credited(entries: [Entry], minute: Int) -> Bool {
  any entry in entries { entry.span.start <= minute < entry.span.end }
}

// Each entry names one of the jobs, and lies within it.
pub spec fn are_from(entries: [Entry], jobs: [Job]) -> Bool {
  every entry in entries {
    jobs.has(entry.job) and entry.job.start <= entry.span.start and entry.span.end <= entry.job.home
  }
}

// A minute that several jobs share goes to the one that began first.
pub spec fn go_to_first_begun(entries: [Entry], jobs: [Job]) -> Bool {
  every entry in entries {
    every job in jobs {
      if job.start < entry.job.start { job.home <= entry.span.start }
    }
  }
}

pub fn Timesheet.of(jobs: [Job]) -> Timesheet {
  claim result.jobs == jobs

  in_order = jobs.sorted_by(job => job.start)
  var entries = List<Entry>()
  for at, job in in_order {
    invariant every minute: Int {
      is_credited(entries, minute) == is_on_duty(in_order[..at], minute)
    }

    invariant every done in in_order[..at] {
      entries.last() is some(last) and done.home <= last.span.end
    }

    // The entries have no gap after the next job's start.
    invariant if at < in_order.size and entries.last() is some(last) {
      last.job.start <= in_order[at].start
        and last.span.end == last.job.home
        and in_order[..at].has(last.job)
    }

    start = if entries.last() is some(last) { max(job.start, last.span.end) } else { job.start }
    if start < job.home {
      entries.push(Entry { job, span: Span { start, end: job.home } })
    }
  }

  Timesheet { entries, jobs: proof_only(jobs) }
}

pub spec fn is_clipped(part: Entry, whole: Entry, window: Span) -> Bool {
  part.job == whole.job
    and part.span.start == max(whole.span.start, window.start)
    and part.span.end == min(whole.span.end, window.end)
}

// Returns the parts of the entries that fall in the window.
pub fn Timesheet.during(self, window: Span) -> List<Entry> {
  claim are_in_turn(result)
  claim every part in result {
    any entry in @entries { is_clipped(part, entry, window) }
  }

  claim every minute in window.start..window.end {
    is_credited(result, minute) == is_credited(@entries, minute)
  }

  first = @entries.partition_point(entry => entry.span.end <= window.start)
  var parts = List<Entry>()
  for at in first..@entries.size {
    invariant parts.size == at - first
    invariant every i, part in parts { is_clipped(part, @entries[first + i], window) }

    Entry { job, span } = @entries[at]
    if span.start >= window.end { break }
    part = Span { start: max(span.start, window.start), end: min(span.end, window.end) }
    parts.push(Entry { job, span: part })
  }

  parts
}

pub fn total_minutes(entries: [Entry]) -> Int { entries.sum(entry => entry.span.length()) }

// Entries that hold just the duty in `from..to` add up to the number of its minutes on duty.
pub proof fn entries_add_up(entries: [Entry], jobs: [Job], from: Minute, to: Minute) {
  require from <= to, are_in_turn(entries)
  require every entry in entries { from <= entry.span.start and entry.span.end <= to }
  require every minute in from..to { is_credited(entries, minute) == is_on_duty(jobs, minute) }
  claim entries.sum(entry => entry.span.end - entry.span.start) == count_duty(jobs, from, to)

  if entries.last() is some(last) {
    entries_add_up(entries[..entries.size - 1], jobs, from, last.span.start)
    range_list_join(from, last.span.start, to)
    range_list_join(last.span.start, last.span.end, to)
    prove count_duty(jobs, last.span.start, last.span.end) == last.span.end - last.span.start
    prove count_duty(jobs, last.span.end, to) == 0
  }
}
