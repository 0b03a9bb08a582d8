// Helpers that the tests of several modules share.
import random
import ./jobs { Job }
import ./rest_rules { Rules }
import ./spans { Span, UtcOffset }

pub fn minutes(start: Int, end: Int) -> Span { Span { start, end } }

pub fn job_between(start: Int, off_ship: Int, journey: Int = 0) -> Job {
  Job { line: 0, start, off_ship, home: off_ship + journey, utc_offset: 0 }
}

pub fn shifted(jobs: [Job], shift: Int) -> List<Job> {
  jobs.map(job => {
    Job { ..job, start: job.start + shift, off_ship: job.off_ship + shift, home: job.home + shift }
  })
}

pub fn moved_to(job: Job, start: Int) -> Job { shifted([job], start - job.start)[0] }

pub fn on_clock(jobs: [Job], utc_offset: UtcOffset) -> List<Job> {
  jobs.map(job => Job { ..job, utc_offset })
}

pub type StartHour = Int where -36 <= it <= 36
pub type Hours = Int where 1 <= it <= 9
pub type HalfHours = Int where 0 <= it <= 3
pub type Nudge = Int where -1 <= it <= 1

// A generated job. Its times are on or beside the hour, so that jobs often tie, touch, or meet a
// rule to the minute.
pub data DrawnJob { hour: StartHour, nudge: Nudge, hours: Hours, journey: HalfHours }

pub fn jobs_of(drawn: [DrawnJob]) -> List<Job> {
  List.filled_by(drawn.size, at => {
    DrawnJob { hour, nudge, hours, journey } = drawn[at]
    Job { ..job_between(hour * 60 + nudge, (hour + hours) * 60, journey * 30), line: at + 2 }
  })
}

pub type RestHours = Int where 0 <= it <= 24
pub type UnbrokenHours = Int where 0 <= it <= 12
pub type PieceLimit = Int where 1 <= it <= 4
pub type GapHours = Int where 0 <= it <= 3

pub data DrawnRules { rest: RestHours, unbroken: UnbrokenHours, pieces: PieceLimit, gap: GapHours }

pub fn rules_of(drawn: DrawnRules) -> Rules {
  Rules {
    min_rest: drawn.rest * 60,
    min_unbroken: drawn.unbroken * 60,
    max_pieces: drawn.pieces,
    min_gap: max(drawn.gap * 60, 1),
  }
}

// A month of jobs, in no order. Nearly all keep to the same 14 hours of each day, so the verdict
// turns on the odd call-out, which may come after weeks without a breach.
pub fn month_of_jobs(edit rng: random.Rng) -> List<Job> {
  first_morning = rng.between(-30 * 1440, 0)
  var jobs = List<Job>()
  for day in 0..31 {
    for _ in 0..rng.below(4) {
      is_call_out = rng.below(15) == 0
      start = first_morning + day * 1440 + rng.below(if is_call_out { 1440 } else { 360 })
      jobs.push(job_between(start, start + rng.between(200, 440), journey: rng.below(40)))
    }
  }

  rng.shuffle(edit jobs)
  jobs
}

// Rules around the usual ones, and not just in whole hours.
pub fn likely_rules(edit rng: random.Rng) -> Rules {
  Rules {
    min_rest: rng.between(540, 840),
    min_unbroken: rng.between(300, 540),
    max_pieces: rng.between(1, 3),
    min_gap: rng.between(1, 120),
  }
}

// Some jobs in the days around minute 0. They're often short and close together, so that gaps fall
// on both sides of the minimum.
pub fn days_of_jobs(edit rng: random.Rng) -> List<Job> {
  (longest_job, longest_gap) = (rng.between(1, 600), rng.between(30, 1800))
  var jobs = List<Job>(), start = rng.between(-2500, 500)
  while start < 4500 {
    job = job_between(start, start + rng.between(1, longest_job), journey: rng.below(3) * 15)
    jobs.push(Job { ..job, line: jobs.size + 2 })
    start = job.home + if rng.chance(0.2) { rng.between(300, 1200) } else { rng.below(longest_gap) }
  }

  jobs
}

// A new job that's wanted at minute 0.
pub fn likely_new_job(edit rng: random.Rng) -> Job {
  longest = [5, 120, 480, 840][rng.below(4)]
  job_between(0, rng.between(1, longest), journey: rng.below(3) * 20)
}
