import random
import ./samples { likely_rules, month_of_jobs, on_clock }

test "as a month fills with work, the rolling check fails first and goes on failing" (
  seed: u64,
  utc_offset: UtcOffset,
) {
  var rng = random.new(seed), has_failed = false
  rules = likely_rules(edit rng)
  jobs = on_clock(month_of_jobs(edit rng), utc_offset)
  for count in 0..=jobs.size {
    judged = Comparison.of(Roster { pilot: "Ann", jobs: jobs[..count] }, rules)
    if has_failed or not judged.passes_daily() { expect not judged.passes_rolling() }
    has_failed = not judged.passes_rolling()
  }
}

test "the generated months often pass both checks, often just one, and often neither" {
  var rng = random.new(1), by_checks_passed = [0, 0, 0]
  for _ in 0..100 {
    roster = Roster { pilot: "Ann", jobs: month_of_jobs(edit rng) }
    judged = Comparison.of(roster, likely_rules(edit rng))
    by_checks_passed[Int(judged.passes_daily()) + Int(judged.passes_rolling())] += 1
  }

  for count in by_checks_passed { expect count >= 10 }
}
