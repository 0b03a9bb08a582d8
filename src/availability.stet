// Says when each pilot could take a new job, and who should be asked first.
import ./jobs { Job, Roster }
import ./periods { Periods }
import ./rest_rules { Rules }
import ./spans { Minute, Span }
import ./starts { find_starts }

pub data Availability {
  pilot: Text,
  starts: List<Span>,   // each unbroken run of allowed starts, in order of time
  home_since: Minute?,  // the end of the last duty before the first start
}

// `new_job` starts at the time that it's wanted.
pub fn Availability.of(roster: Roster, new_job: Job, rules: Rules) -> Availability {
  periods = Periods.build(roster.jobs)
  starts = find_starts(periods, new_job.with_journey(), rules)
  home_since = if starts.first() is some(run) {
    periods.spans.last_where(span => span.end <= run.start)?.end
  } else {
    none
  }

  Availability { pilot: roster.pilot, starts, home_since }
}

// How many minutes late the first start is, or none if there's no start.
pub fn Availability.delay(self, new_job: Job) -> Int? {
  @starts.first().map(run => run.start - new_job.start)
}

// The soonest comes first, and then whoever has been home longest. Other ties keep their order.
pub fn in_calling_order(pilots: [Availability]) -> List<Availability> {
  pilots.sorted_by(pilot => {
    (pilot.starts.first()?.start else Int.max_value(), pilot.home_since else Int.min_value())
  })
}
