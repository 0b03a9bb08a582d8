import random
import ./jobs { Job }
import ./model
import ./samples {
  DrawnJob, DrawnRules, Hours, days_of_jobs, job_between, jobs_of, likely_new_job, likely_rules,
  minutes, moved_to, rules_of, shifted,
}

fn starts_of(jobs: [Job], new_job: Job, rules: Rules = Rules {}) -> List<Span> {
  find_starts(Periods.build(jobs), new_job.with_journey(), rules)
}

fn has_start(runs: [Span], start: Int) -> Bool { runs.any(run => run.start <= start < run.end) }

test "a free pilot has every start, unless the job itself is too long" {
  expect starts_of([], job_between(0, 800, journey: 40)) == [minutes(0, 1441)]
  expect starts_of([], job_between(0, 800, journey: 41)).is_empty()
}

test "a job may touch another, but not share a minute with it or its journey home" {
  booked = job_between(100, 110, journey: 10)
  expect starts_of([booked], job_between(0, 20, journey: 5)) == [minutes(0, 76), minutes(120, 1441)]
}

test "a breach only rules out a start if its day holds a minute of the job" {
  new_job = job_between(0, 60)
  expect starts_of([job_between(-9000, -7000)], new_job) == [minutes(0, 1441)]

  // The day from minute 400 has 840 of the booked job, which leaves none to spare.
  expect starts_of([job_between(1000, 5000)], job_between(0, 1)) == [minutes(0, 400)]
}

test "a gap is judged by its whole length, however far off it begins or ends" {
  jobs = [job_between(-9001, -9000), job_between(10_000, 10_001)]
  expect starts_of(jobs, job_between(0, 60), Rules { min_gap: 9100 }) == [minutes(100, 841)]
  expect starts_of(jobs, job_between(0, 60), Rules { min_gap: Int.max_value() }).is_empty()
}

// The model is slow, so this tries both sides of each run's ends, and a start in every two hours.
fn expect_models_starts(jobs: [Job], new_job: Job, rules: Rules) {
  runs = starts_of(jobs, new_job, rules)
  var tried = List.filled_by(13, at => at * 120)
  for run in runs {
    tried.extend([run.start - 1, run.start, run.end - 1, run.end])
  }

  for start in tried {
    expect has_start(runs, start)
      == (0 <= start <= 1440 and model.is_allowed(jobs, moved_to(new_job, start), rules))
  }
}

test "agrees with the model on jobs that tie, touch and overlap" (
  drawn: List<DrawnJob>,
  hours: Hours,
  limits: DrawnRules,
) {
  expect_models_starts(jobs_of(drawn), job_between(0, hours * 60), rules_of(limits))
}

test "agrees with the model on days of likely jobs" (seed: u64) {
  var rng = random.new(seed)
  expect_models_starts(days_of_jobs(edit rng), likely_new_job(edit rng), likely_rules(edit rng))
}

fn passes(jobs: [Job], rules: Rules) -> Bool {
  rolling.find_breaches(Periods.build(jobs), rules).is_empty()
}

test "a pilot who passes has just the starts at which they'd be free and still pass" (seed: u64) {
  set_time_limit(120s)
  var rng = random.new(seed)
  var jobs = days_of_jobs(edit rng)
  (new_job, rules) = (likely_new_job(edit rng), likely_rules(edit rng))
  while not passes(jobs, rules) { _ = jobs.remove(rng.below(jobs.size)) }

  runs = starts_of(jobs, new_job, rules)
  for start in 0..=1440 {
    taken = moved_to(new_job, start)
    is_free = jobs.all(job => job.home <= taken.start or taken.home <= job.start)
    expect has_start(runs, start) == (is_free and passes(jobs + [taken], rules))
  }
}

test "more work never gives a start" (seed: u64) {
  var rng = random.new(seed)
  (jobs, new_job, rules) =
    (days_of_jobs(edit rng), likely_new_job(edit rng), likely_rules(edit rng))
  with_less_work = starts_of(jobs.filter(_ => rng.chance(0.8)), new_job, rules)
  for run in starts_of(jobs, new_job, rules) {
    expect with_less_work.any(wider => wider.start <= run.start and run.end <= wider.end)
  }
}

test "a shift moves every start by as much" (seed: u64, shift: i32) {
  var rng = random.new(seed)
  (jobs, new_job, rules) =
    (days_of_jobs(edit rng), likely_new_job(edit rng), likely_rules(edit rng))
  expect starts_of(shifted(jobs, shift), moved_to(new_job, shift), rules)
    == starts_of(jobs, new_job, rules).map(run => minutes(run.start + shift, run.end + shift))
}

test "the generated days often have no run of starts, often one, and often several" {
  var rng = random.new(1), by_runs = [0, 0, 0]
  for _ in 0..100 {
    runs = starts_of(days_of_jobs(edit rng), likely_new_job(edit rng), likely_rules(edit rng))
    by_runs[min(runs.size, 2)] += 1
  }

  for count in by_runs { expect count >= 10 }
}
