// Words the comparisons, or who can take a new job, for a person to read.
import printf
import unicode
import zone
import ./availability { Availability }
import ./comparison { Comparison }
import ./findings { Finding }
import ./jobs { Job, new_job_line }
import ./rest_rules { Fault, Rules }
import ./spans { Minute, Span, UtcOffset }

// Lists the rosters that the two checks judge differently, or every roster, and then counts them.
// It's passed to `add` in pieces, since it can be many times the size of the records.
pub fn write_comparison<E>(
  comparisons: [Comparison],
  rules: Rules,
  lists_all: Bool,
  add: fn(Str) fails E,
) {
  for roster in comparisons {
    if not (lists_all or roster.differs()) { continue }
    add(verdicts_text(roster, rules))
    for finding in roster.findings { add(finding_text(finding, rules)) }
    add("\n")
  }

  add(summary(comparisons))
}

fn summary(comparisons: [Comparison]) -> Text {
  differ = comparisons.count(roster => roster.differs())
  fail_both = comparisons.count(roster => not roster.passes_daily() and not roster.passes_rolling())
  pass_both = comparisons.count(roster => roster.passes_daily() and roster.passes_rolling())
  rosters = count_text(comparisons.size, "roster")
  "{rosters}: {differ} judged differently, {fail_both} failing both, {pass_both} passing both\n"
}

// Unlike `with_noun`, this writes no thousands commas.
fn count_text(count: Size, noun: Str) -> Text {
  if count == 1 { "1 {noun}" } else { "{count} {noun}s" }
}

fn verdicts_text(roster: Comparison, rules: Rules) -> Text {
  pilot = printf.replace_control_chars(roster.pilot)
  (daily, rolling) = (verdict(roster.passes_daily()), verdict(roster.passes_rolling()))
  var text = "{pilot}: {daily} the daily check, {rolling} the rolling check\n"
  if roster.short_day is some(day) {
    date = format_time("%F (UTC%:z)", day.midnight, day.utc_offset)
    text.add("  Calendar day {date}\n    {fault_text(:too_little_rest(day.rest), rules)}\n")
  }

  text
}

fn verdict(passes: Bool) -> Str {
  if passes { "passes" } else { "fails" }
}

// Lists each pilot's starts for a new job, on that job's clock, and then counts the pilots.
pub fn write_starts<E>(pilots: [Availability], new_job: Job, rules: Rules, add: fn(Str) fails E) {
  (on_ship, journey) = (new_job.off_ship - new_job.start, new_job.home - new_job.off_ship)
  wanted = format_time("%F %R (UTC%:z)", new_job.start, new_job.utc_offset)
  add("Job of {on_ship} min and {journey} min home, wanted at {wanted}\n")
  for pilot in pilots { add(starts_text(pilot, new_job, rules)) }

  on_time = pilots.count(pilot => pilot.timing is :on_time)
  late = pilots.count(pilot => pilot.timing is :late(_))
  unable = pilots.count(pilot => pilot.timing is :no_start)
  all = count_text(pilots.size, "pilot")
  add("{all}: {on_time} on time, {late} late, {unable} not within 24 hours\n")
}

fn starts_text(pilot: Availability, new_job: Job, rules: Rules) -> Text {
  answer = match pilot.timing {
    :on_time => "can start on time"
    :late(minutes) => "can start {minutes} min late"
    :no_start => "can't start within 24 hours"
  }

  var text = "{printf.replace_control_chars(pilot.pilot)}: {answer}\n"
  for run in pilot.starts {
    first = format_time("%F %R", run.start, new_job.utc_offset)
    last = format_time("%F %R", run.end - 1, new_job.utc_offset)
    text.add("  Starts {first} to {last}\n")
  }

  match pilot.obstacle {
    some(:on_duty(job)) => text.add("  On duty: {job_label(job)}\n")
    some(:breach(finding)) => text.add(finding_text(finding, rules))
    none => {}
  }

  text
}

fn finding_text(finding: Finding, rules: Rules) -> Text {
  (window, utc_offset) = (finding.breach.window, finding.utc_offset)
  clock = format_time("UTC%:z", window.start, utc_offset)
  var text = "  Window {span_text(window, utc_offset)} ({clock})\n"
  for fault in finding.breach.faults { text.add("    {fault_text(fault, rules)}\n") }
  for line in minutes_table(finding).lines() { text.add("    {line}\n") }
  text
}

fn fault_text(fault: Fault, rules: Rules) -> Text {
  match fault {
    :too_little_rest(total) => "Too little rest: {total} min, where {rules.min_rest} are required"
    :no_long_rest(longest) =>
      "Longest rest too short: {longest} min, where {rules.min_unbroken} are required"
    :too_many_pieces(held) => "Too many pieces: {held} min in the longest {rules.max_pieces}, "
      + "where {rules.min_rest} are required"
  }
}

// Accounts for every minute of the window, as duty, as rest or as a gap that's too short for rest.
fn minutes_table(finding: Finding) -> Text {
  utc_offset = finding.utc_offset
  var rows = List<List<Text>>()
  for entry in finding.duty {
    rows.push([job_label(entry.job), "{entry.span.length()}", span_text(entry.span, utc_offset)])
  }

  rows.push(["all duty", "{finding.duty_minutes}"])

  rests = finding.breach.rests
  for at, rest in rests {
    rows.push(["rest {at + 1}", "{rest.length()}", span_text(rest, utc_offset)])
  }

  rest_minutes = rests.sum(rest => rest.length())
  rows.push(["all rest", "{rest_minutes}", "in {rests.size.with_noun("piece", "pieces")}"])

  in_short_gaps = finding.breach.window.length() - finding.duty_minutes - rest_minutes
  if in_short_gaps != 0 { rows.push(["short gaps", "{in_short_gaps}"]) }
  unicode.format_table(rows, [:left, :right])
}

fn job_label(job: Job) -> Text {
  if job.line == new_job_line { "new job" } else { "line {job.line}" }
}

fn span_text(span: Span, utc_offset: UtcOffset) -> Text {
  "{format_time("%F %R", span.start, utc_offset)} to {format_time("%F %R", span.end, utc_offset)}"
}

fn format_time(pattern: Str, minute: Minute, utc_offset: UtcOffset) -> Text {
  clock = zone.Offset { seconds: utc_offset * 60, name: "" }
  clock.format(pattern, Moment.from_seconds(minute * 60))
}
