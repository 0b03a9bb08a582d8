// A pilot's jobs, as the records give them.
import ./spans { Minute, Span, UtcOffset }

// Lines count from 1, so this marks a new job, which has no record. An optional line would make
// every job a fifth larger.
pub const new_job_line = 0

pub data Job {
  line: Size,  // the record's line in its file
  start: Minute,
  off_ship: Minute,
  home: Minute,
  utc_offset: UtcOffset,  // the job's clock, which is the one that its start was written on
} where start < off_ship <= home

// One pilot's jobs, in any order.
pub data Roster { pilot: Text, jobs: List<Job> }

// What the old check calls duty.
pub fn Job.without_journey(self) -> Span { Span { start: @start, end: @off_ship } }

// What the new check calls duty.
pub fn Job.with_journey(self) -> Span { Span { start: @start, end: @home } }

pub fn Job.is_on_ship_in(self, window: Span) -> Bool {
  @start < window.end and window.start < @off_ship
}

// Whether the records have the pilot on a job in this minute, or on the journey home from one.
pub spec fn is_on_duty(jobs: [Job], minute: Int) -> Bool {
  any job in jobs { job.start <= minute < job.home }
}

pub spec fn count_duty(jobs: [Job], from: Int, to: Int) -> Int {
  range_list(from, to).count(minute => is_on_duty(jobs, minute))
}

pub spec fn is_on_ship(jobs: [Job], minute: Int) -> Bool {
  any job in jobs { job.start <= minute < job.off_ship }
}

pub spec fn count_on_ship(jobs: [Job], from: Int, to: Int) -> Int {
  range_list(from, to).count(minute => is_on_ship(jobs, minute))
}

pub spec fn is_free(jobs: [Job], from: Int, to: Int) -> Bool {
  every minute in from..to { not is_on_duty(jobs, minute) }
}

// Whether this is one of `min_gap` minutes in a row that are all off duty.
pub spec fn is_in_long_gap(jobs: [Job], min_gap: Int, minute: Int) -> Bool {
  any from in minute - min_gap + 1..minute + 1 { is_free(jobs, from, from + min_gap) }
}

pub spec fn count_rest(jobs: [Job], min_gap: Int, from: Int, to: Int) -> Int {
  range_list(from, to).count(minute => is_in_long_gap(jobs, min_gap, minute))
}

// All that the new check counts as rest, the old one does too.
pub proof fn rest_is_off_ship(jobs: [Job], min_gap: Int, from: Int, to: Int) {
  require from <= to
  claim count_rest(jobs, min_gap, from, to) <= to - from - count_on_ship(jobs, from, to)
  decreases to - from

  if from < to {
    rest_is_off_ship(jobs, min_gap, from, to - 1)
    prove if is_on_ship(jobs, to - 1) { is_on_duty(jobs, to - 1) }
  }
}

pub spec fn are_shifted(jobs: [Job], moved: [Job], shift: Int) -> Bool {
  moved.size == jobs.size and every at, job in jobs {
    moved[at].start == job.start + shift and moved[at].home == job.home + shift
  }
}

// The busier roster may have more jobs, longer ones or longer journeys home.
pub spec fn has_all_duty_of(busier: [Job], jobs: [Job]) -> Bool {
  every job in jobs {
    every minute in job.start..job.home { is_on_duty(busier, minute) }
  }
}
