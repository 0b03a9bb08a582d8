// A slow model of the checks, written from NOTES.md. It tries a window at every minute, and
// calls none of the program's code.
import ./jobs { Job }
import ./rest_rules { Rules }

// The first and last minutes to look at, which leave over a day and a rest to spare at each end.
fn extent(jobs: [Job], min_gap: Int) -> (Int, Int) {
  spare = 1800 + min_gap
  first_start = jobs.map(job => Int(job.start)).min() else 0
  last_home = jobs.map(job => Int(job.home)).max() else 0
  (first_start - spare, last_home + spare)
}

// Returns the start and end of each unbroken time off duty that's long enough to be rest.
pub fn all_rests(jobs: [Job], min_gap: Int) -> List<(Int, Int)> {
  (first_minute, last_minute) = extent(jobs, min_gap)
  var rests = List<(Int, Int)>(), free_since = first_minute
  for minute in first_minute..=last_minute {
    if minute == last_minute or jobs.any(job => job.start <= minute < job.home) {
      if minute - free_since >= min_gap { rests.push((free_since, minute)) }
      free_since = minute + 1
    }
  }

  rests
}

fn breaks_a_rule(rests: [(Int, Int)], end: Int, rules: Rules) -> Bool {
  pieces = rests.map(((from, to)) => max(min(to, end) - max(from, end - 1440), 0)).sorted()
  is_resting = rests.any(((from, to)) => from < end <= to)
  is_broken = not pieces.any(piece => piece >= rules.min_unbroken)
    or pieces.last_items(rules.max_pieces).sum() < rules.min_rest
  pieces.sum() < rules.min_rest or (is_broken and not is_resting)
}

// Returns the end of each window that breaks a rule.
pub fn failing_ends(jobs: [Job], rules: Rules) -> List<Int> {
  rests = all_rests(jobs, rules.min_gap)
  (first_minute, last_minute) = extent(jobs, rules.min_gap)
  var ends = List<Int>()
  for end in first_minute + 1440..=last_minute {
    if breaks_a_rule(rests, end, rules) { ends.push(end) }
  }

  ends
}

// Whether the pilot is allowed the new job at the time that it has.
pub fn is_allowed(jobs: [Job], new_job: Job, rules: Rules) -> Bool {
  for minute in new_job.start..new_job.home {
    if jobs.any(job => job.start <= minute < job.home) { return false }
  }

  rests = all_rests(jobs + [new_job], rules.min_gap)
  for first_minute in new_job.start - 1439..new_job.home {
    if breaks_a_rule(rests, first_minute + 1440, rules) { return false }
  }

  true
}

pub fn rest_starts(jobs: [Job], rules: Rules) -> List<Int> {
  all_rests(jobs, rules.min_gap).map(((from, _)) => from)
}

pub data Day { midnight: Int, utc_offset: Int, rest: Int }

// The days that the old check judges, in order of their midnights and then of their offsets.
fn judged_days(jobs: [Job]) -> List<Day> {
  var on_ship = Set<Int>(), days = Set<(Int, Int)>()
  for job in jobs {
    for minute in job.start..job.off_ship {
      on_ship.add(minute)
      date = (minute + job.utc_offset).floor_div(1440)
      days.add((date * 1440 - job.utc_offset, job.utc_offset))
    }
  }

  days.keys().sorted().map(((midnight, utc_offset)) => {
    var rest = 0
    for minute in midnight..midnight + 1440 {
      if not on_ship.has(minute) { rest += 1 }
    }

    Day { midnight, utc_offset, rest }
  })
}

pub fn first_short_day(jobs: [Job], rules: Rules, from: Int = Int.min_value()) -> Day? {
  judged_days(jobs).first_where(day => day.rest < rules.min_rest and day.midnight + 1440 > from)
}
