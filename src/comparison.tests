import random
import ./samples { likely_rules, month_of_jobs, on_clock }
import ./spans { UtcOffset }

test "as a month fills with work, the rolling check fails first and goes on failing" (
  seed: u64,
  utc_offset: UtcOffset,
) {
  var rng = random.new(seed), has_failed = false
  rules = likely_rules(edit rng)
  jobs = on_clock(month_of_jobs(edit rng), utc_offset)
  for count in 0..=jobs.size {
    judged = Comparison.of(Roster { pilot: "Ann", jobs: jobs[..count] }, rules)
    if has_failed or not judged.passes_daily() { expect not judged.passes_rolling() }
    has_failed = not judged.passes_rolling()
  }
}

test "from any time, no later breach is lost or changed, and a short day fails both checks" (
  seed: u64,
  utc_offset: UtcOffset,
) {
  var rng = random.new(seed)
  rules = likely_rules(edit rng)
  roster = Roster { pilot: "Ann", jobs: on_clock(month_of_jobs(edit rng), utc_offset) }
  whole = Comparison.of(roster, rules).findings
  for finding in whole {
    for minutes_later in [-1, 0, 1, rng.below(900)] {
      from = finding.breach.window.end + minutes_later
      judged = Comparison.of(roster, rules, from)
      expect judged.findings == whole.last_items(judged.findings.size)
      expect judged.findings.size >= whole.count(other => other.breach.window.end > from)
      expect judged.passes_daily() or not judged.passes_rolling()
    }
  }
}

test "the generated months often pass both checks, often just one, and often neither" {
  var rng = random.new(1), by_checks_passed = [0, 0, 0]
  for _ in 0..100 {
    roster = Roster { pilot: "Ann", jobs: month_of_jobs(edit rng) }
    judged = Comparison.of(roster, likely_rules(edit rng))
    by_checks_passed[Int(judged.passes_daily()) + Int(judged.passes_rolling())] += 1
  }

  for count in by_checks_passed { expect count >= 10 }
}
