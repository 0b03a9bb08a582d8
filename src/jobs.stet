// A pilot's jobs, as the records give them.
import ./spans { Minute, Span, UtcOffset }

pub data Job {
  line: Size,  // the record's line in its file
  start: Minute,
  off_ship: Minute,
  home: Minute,
} where start < off_ship <= home

// One pilot's jobs, in any order, and the clock that their days are told by.
pub data Roster { pilot: Text, utc_offset: UtcOffset, jobs: List<Job> }

// What the old check calls duty.
pub fn Job.without_journey(self) -> Span { Span { start: @start, end: @off_ship } }

// What the new check calls duty.
pub fn Job.with_journey(self) -> Span { Span { start: @start, end: @home } }

// Whether the records have the pilot on a job in this minute, or on the journey home from one.
pub spec fn is_on_duty(jobs: [Job], minute: Int) -> Bool {
  any job in jobs { job.start <= minute < job.home }
}

pub spec fn count_duty(jobs: [Job], from: Int, to: Int) -> Int {
  range_list(from, to).count(minute => is_on_duty(jobs, minute))
}
