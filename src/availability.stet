// Says when each pilot could take a new job, and who should be asked first.
import ./findings { Finding }
import ./jobs { Job, Roster, is_free }
import ./periods { Periods }
import ./rest_rules { Rules }
import ./rolling
import ./spans { Minute, Span }
import ./starts { are_the_starts, find_starts }
import ./timesheet { Timesheet }

// Why a pilot can't start a new job at the time that it's wanted.
pub type Obstacle = on_duty(Job) | breach(Finding)

// A job that's named shares a minute with the new one. A breach is only given if none does. It ends
// after the new job starts, and with that job added, it's real and adds up from the records.
spec fn Obstacle.is_real(self, jobs: [Job], new_job: Job, rules: Rules) -> Bool {
  match self {
    :on_duty(job) => jobs.has(job) and job.start < new_job.home and new_job.start < job.home
    :breach(finding) => is_free(jobs, new_job.start, new_job.home)
      and finding.breach.window.end > new_job.start
      and finding.is_real(jobs + [new_job], rules)
      and finding.adds_up(jobs + [new_job])
  }
}

// How a pilot's first start compares with the time that the job is wanted.
pub type Timing = on_time | late(minutes: Int) | no_start

pub data Availability {
  pilot: Text,
  timing: Timing,
  starts: List<Span>,   // each unbroken run of allowed starts, in order of time
  home_since: Minute?,  // the end of the last duty before the first start
  obstacle: Obstacle?,  // only if it was asked for
}

// `new_job` starts at the time that it's wanted.
pub fn Availability.of(roster: Roster, new_job: Job, rules: Rules, explains: Bool) -> Availability {
  claim if succeeds {
    any periods: Periods {
      periods.are_of(roster.jobs)
        and are_the_starts(
          result.starts,
          periods.spans,
          rules,
          new_job.start,
          new_job.home - new_job.start,
        )
    }
  }

  // Nobody is offered a start that puts them in two places at once.
  claim if succeeds {
    every run in result.starts {
      every start in run.start..run.end {
        is_free(roster.jobs, start, start + new_job.home - new_job.start)
      }
    }
  }

  claim if succeeds and result.obstacle is some(obstacle) {
    obstacle.is_real(roster.jobs, new_job, rules)
  }

  periods = Periods.build(roster.jobs)
  starts = find_starts(periods, new_job.with_journey(), rules)
  home_since = if starts.first() is some(run) {
    periods.spans.last_where(span => span.end <= run.start)?.end
  } else {
    none
  }

  timing = timing_of(starts, new_job.start)
  obstacle = if explains and timing is not :on_time {
    find_obstacle(roster.jobs, periods, new_job, rules)
  } else {
    none
  }

  Availability { pilot: roster.pilot, timing, starts, home_since, obstacle }
}

fn timing_of(starts: [Span], wanted: Minute) -> Timing {
  first = starts.first() else return :no_start
  if first.start == wanted { :on_time } else { :late(first.start - wanted) }
}

fn find_obstacle(jobs: [Job], periods: Periods, new_job: Job, rules: Rules) -> Obstacle {
  proved require periods.are_of(jobs)
  claim result.is_real(jobs, new_job, rules)

  wanted = new_job.with_journey()
  if periods.overlap(wanted) { return :on_duty(Timesheet.of(jobs).during(wanted)[0].job) }

  breaches = rolling.find_breaches(periods.with_duty(wanted), rules)
  first = breaches.first_where(breach => breach.window.end > wanted.start)
    else panic("a spell of work with a failing day has a breach")
  :breach(Finding.of(first, Timesheet.of(jobs + [new_job])))
}

// The soonest comes first, and then whoever has been home longest. Other ties keep their order.
pub fn in_calling_order(pilots: [Availability]) -> List<Availability> {
  pilots.sorted_by(pilot => {
    (pilot.starts.first()?.start else Int.max_value(), pilot.home_since else Int.min_value())
  })
}
