// Helpers that the tests of several modules share.
import ./jobs { Job }
import ./rest_rules { Rules }
import ./spans { Span }

pub fn minutes(start: Int, end: Int) -> Span { Span { start, end } }

pub fn job_between(start: Int, off_ship: Int, journey: Int = 0) -> Job {
  Job { line: 0, start, off_ship, home: off_ship + journey }
}

pub fn shifted(jobs: [Job], shift: Int) -> List<Job> {
  jobs.map(job => {
    Job { ..job, start: job.start + shift, off_ship: job.off_ship + shift, home: job.home + shift }
  })
}

pub type StartHour = Int where -36 <= it <= 36
pub type Hours = Int where 1 <= it <= 9
pub type HalfHours = Int where 0 <= it <= 3
pub type Nudge = Int where -1 <= it <= 1

// A generated job. Its times are on or beside the hour, so that jobs often tie, touch, or meet a
// rule to the minute.
pub data DrawnJob { hour: StartHour, nudge: Nudge, hours: Hours, journey: HalfHours }

pub fn jobs_of(drawn: [DrawnJob]) -> List<Job> {
  List.filled_by(drawn.size, at => {
    DrawnJob { hour, nudge, hours, journey } = drawn[at]
    Job { ..job_between(hour * 60 + nudge, (hour + hours) * 60, journey * 30), line: at + 2 }
  })
}

pub type RestHours = Int where 0 <= it <= 24
pub type UnbrokenHours = Int where 0 <= it <= 12
pub type PieceLimit = Int where 1 <= it <= 4
pub type GapHours = Int where 0 <= it <= 3

pub data DrawnRules { rest: RestHours, unbroken: UnbrokenHours, pieces: PieceLimit, gap: GapHours }

pub fn rules_of(drawn: DrawnRules) -> Rules {
  Rules {
    min_rest: drawn.rest * 60,
    min_unbroken: drawn.unbroken * 60,
    max_pieces: drawn.pieces,
    min_gap: max(drawn.gap * 60, 1),
  }
}
