import ./jobs { Job }
import ./legacy { Legacy, ShipTime }
import ./model
import ./samples {
  DrawnJob, DrawnRules, Nudge, StartHour, job_between, jobs_of, minutes, rules_of, shifted,
}
import ./spans { UtcOffset }

fn breaches_of(jobs: [Job], rules: Rules = Rules {}) -> List<Breach> {
  find_breaches(Periods.build(jobs), rules)
}

// Twenty jobs, with the same hours on and off.
fn watches(hours_on: Int, hours_off: Int) -> List<Job> {
  cycle = (hours_on + hours_off) * 60
  List.filled_by(20, at => job_between(at * cycle, at * cycle + hours_on * 60))
}

test "a steady routine passes, though some windows cut its rest in two" {
  expect breaches_of(watches(14, 10)).is_empty()
  expect breaches_of(watches(6, 6)).is_empty()
  expect breaches_of([]).is_empty()
}

test "twelve hours of rest fail if they come four at a time" {
  expect breaches_of(watches(4, 4)).last()?.faults == [:no_long_rest(240), :too_many_pieces(480)]
}

test "the journey home is duty" {
  expect breaches_of([job_between(0, 800, journey: 40)]).is_empty()
  expect breaches_of([job_between(0, 800, journey: 41)]) == [
    Breach {
      window: minutes(-599, 841),
      rests: [minutes(-599, 0)],
      faults: [:too_little_rest(599)],
    },
  ]
}

test "a gap is rest from the minimum up" {
  expect breaches_of([job_between(0, 420), job_between(480, 900)]).is_empty()
  expect breaches_of([job_between(0, 420), job_between(479, 899)]).map(breach => breach.faults)
    == [[:too_little_rest(541)]]
}

test "the last minutes of a long gap are rest, however few are in the window" {
  jobs = [job_between(-1000, -990), job_between(10, 430), job_between(1020, 1440)]
  expect breaches_of(jobs).is_empty()
}

test "a job of a thousand years is one breach" {
  expect breaches_of([job_between(0, 525_960_000)]).map(breach => breach.rests.size) == [0]
}

test "agrees with trying a window at every minute" (drawn: List<DrawnJob>, limits: DrawnRules) {
  (jobs, rules) = (jobs_of(drawn), rules_of(limits))
  found = breaches_of(jobs, rules).map(breach => Int(breach.window.end))
  failing = model.failing_ends(jobs, rules)
  expect found.is_empty() == failing.is_empty()
  expect found == model.rest_starts(jobs, rules).filter(end => failing.has(end))
}

test "a shift moves the breaches and changes nothing else" (
  drawn: List<DrawnJob>,
  limits: DrawnRules,
  shift: i32,
) {
  (jobs, rules) = (jobs_of(drawn), rules_of(limits))
  expect breaches_of(shifted(jobs, shift), rules)
      .map(breach => (Int(breach.window.end), breach.faults))
    == breaches_of(jobs, rules).map(breach => (breach.window.end + shift, breach.faults))
}

test "more work never mends a roster" (drawn: List<DrawnJob>, limits: DrawnRules) {
  (jobs, rules) = (jobs_of(drawn), rules_of(limits))
  for count in 0..jobs.size {
    if breaches_of(jobs[..count + 1], rules).is_empty() {
      expect breaches_of(jobs[..count], rules).is_empty()
    }
  }
}

test "a roster that passes also passes the old check" (
  drawn: List<DrawnJob>,
  limits: DrawnRules,
  utc_offset: UtcOffset,
) {
  (jobs, rules) = (jobs_of(drawn), rules_of(limits))
  if breaches_of(jobs, rules).is_empty() {
    on_ships = jobs.map(job => ShipTime { span: job.without_journey(), utc_offset })
    expect Legacy.find_short_day(on_ships, rules.min_rest, none) is none
  }
}

fn ends_from(jobs: [Job], from: Minute, rules: Rules = Rules {}) -> List<Int> {
  find_remaining_breaches(Periods.build(jobs), rules, from).map(breach => Int(breach.window.end))
}

test "a breach that has ended stays while the pilot is short of rest, if there's no later one" {
  // The days that end from 841 to 1499 have under 600 minutes of rest.
  jobs = [job_between(-9000, -8100), job_between(0, 900)]
  expect ends_from(jobs, each(899, 900, 1498)) == [900]
  expect ends_from(jobs, 1499).is_empty()

  busier = jobs[..] + [job_between(9000, 9900)]
  expect ends_from(busier, 899) == [900, 9900]
  expect ends_from(busier, each(900, 1498, 1499)) == [9900]
}

test "from any time, a roster fails just if a window that ends after it does" (
  drawn: List<DrawnJob>,
  limits: DrawnRules,
  nudge: Nudge,
) {
  (jobs, rules) = (jobs_of(drawn), rules_of(limits))
  failing = model.failing_ends(jobs, rules)
  for hour in -40..75 {
    from = hour * 60 + nudge
    expect ends_from(jobs, from, rules).is_empty() == failing.all(end => end <= from)
  }
}

test "shifting the records and the time together only moves the breaches" (
  drawn: List<DrawnJob>,
  limits: DrawnRules,
  from_hour: StartHour,
  shift: i32,
) {
  (jobs, rules, from) = (jobs_of(drawn), rules_of(limits), from_hour * 60)
  expect ends_from(shifted(jobs, shift), from + shift, rules)
    == ends_from(jobs, from, rules).map(end => end + shift)
}

test "any one day is judged as the model judges it" (drawn: List<DrawnJob>, limits: DrawnRules) {
  (jobs, rules) = (jobs_of(drawn), rules_of(limits))
  periods = Periods.build(jobs)
  var failing = List<Int>()
  for end in -3000..5000 {
    if not passes_day(periods, end, rules) { failing.push(end) }
  }

  expect failing == model.failing_ends(jobs, rules)
}

test "a failing day is found just if one holds a minute of the job" (
  drawn: List<DrawnJob>,
  limits: DrawnRules,
  suspect_hour: StartHour?,
) {
  (jobs, rules) = (jobs_of(drawn), rules_of(limits))
  suspect: Minute? = suspect_hour.map(hour => hour * 60)
  periods = Periods.build(jobs)
  all_failing = model.failing_ends(jobs, rules)
  for job in jobs {
    failing = all_failing.filter(end => job.start < end and end - 1440 < job.home)
    if find_failing_day(periods, job.with_journey(), rules, suspect) is some(end) {
      expect failing.has(end)
    } else {
      expect failing.is_empty()
    }
  }
}
