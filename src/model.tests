// A slow model of the checks, written from NOTES.md. It tries a window at every minute, and
// calls none of the program's code.
import ./jobs { Job }
import ./rest_rules { Rules }

// These leave over a day to spare around any generated roster.
const first_minute = -4000
const last_minute = 4500

// Returns the start and end of each unbroken time off duty that's long enough to be rest.
fn all_rests(jobs: [Job], min_gap: Int) -> List<(Int, Int)> {
  var rests = List<(Int, Int)>(), free_since = first_minute
  for minute in first_minute..=last_minute {
    if minute == last_minute or jobs.any(job => job.start <= minute < job.home) {
      if minute - free_since >= min_gap { rests.push((free_since, minute)) }
      free_since = minute + 1
    }
  }

  rests
}

// Returns the end of each window that breaks a rule.
pub fn failing_ends(jobs: [Job], rules: Rules) -> List<Int> {
  rests = all_rests(jobs, rules.min_gap)
  var ends = List<Int>()
  for end in first_minute + 1440..=last_minute {
    pieces = rests.map(((from, to)) => max(min(to, end) - max(from, end - 1440), 0)).sorted()
    is_resting = rests.any(((from, to)) => from < end <= to)
    is_broken = not pieces.any(piece => piece >= rules.min_unbroken)
      or pieces.last_items(rules.max_pieces).sum() < rules.min_rest
    if pieces.sum() < rules.min_rest or (is_broken and not is_resting) { ends.push(end) }
  }

  ends
}

pub fn rest_starts(jobs: [Job], rules: Rules) -> List<Int> {
  all_rests(jobs, rules.min_gap).map(((from, _)) => from)
}

// The old check, for days in UTC.
pub fn passes_daily(jobs: [Job], rules: Rules) -> Bool {
  var duty_by_day = Map<Int, Int>()
  for minute in first_minute..last_minute {
    if jobs.any(job => job.start <= minute < job.off_ship) {
      duty_by_day.increment(minute.floor_div(1440))
    }
  }

  duty_by_day.all((_, duty) => 1440 - duty >= rules.min_rest)
}
