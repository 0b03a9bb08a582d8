// The report that a user should read, worked out from the records a minute at a time. Like
// model.tests, it calls none of the program's code.
import ./jobs { Job, Roster, new_job_line }
import ./model
import ./rest_rules { Rules }
import ./samples { moved_to }

data Row { label: Text, minutes: Int, note: Text = "" }

pub fn expected_report(
  rosters: [Roster],
  rules: Rules,
  lists_all: Bool,
  from: Int = Int.min_value(),
) -> Text {
  var text = "", by_checks_passed = [0, 0, 0]
  for roster in rosters {
    daily = short_day_text(roster, rules, from)
    rolling = remaining_text(roster, rules, from)
    checks_passed = Int(daily.is_empty()) + Int(rolling.is_empty())
    by_checks_passed[checks_passed] += 1
    if lists_all or checks_passed == 1 {
      text.add("{roster.pilot}: {verdict(daily)} the daily check, ")
      text.add("{verdict(rolling)} the rolling check\n{daily}{rolling}\n")
    }
  }

  [neither, one, both] = by_checks_passed
  text.add(if rosters.size == 1 { "1 roster" } else { "{rosters.size} rosters" })
  text + ": {one} judged differently, {neither} failing both, {both} passing both\n"
}

pub fn expected_starts(rosters: [Roster], new_job: Job, rules: Rules, explains: Bool) -> Text {
  (wanted, utc_offset) = (new_job.start, new_job.utc_offset)
  var able = List<((Int, Int, Int), Text)>(), unable = List<Text>(), on_time = 0
  for appearance, roster in rosters {
    var starts = List<Int>()
    for start in wanted..=wanted + 1440 {
      if model.is_allowed(roster.jobs, moved_to(new_job, start), rules) { starts.push(start) }
    }

    why = if explains and not starts.has(wanted) { why_text(roster, new_job, rules) } else { "" }
    first = starts.first() else {
      unable.push("{roster.pilot}: can't start within 24 hours\n{why}")
      continue
    }

    if first == wanted { on_time += 1 }
    when = if first == wanted { "on time" } else { "{first - wanted} min late" }
    earlier = roster.jobs.filter(job => job.start < first)
    time_at_home = earlier.map(job => first - job.home).min() else Int.max_value()
    text = "{roster.pilot}: can start {when}\n{runs_text(starts, utc_offset)}{why}"
    able.push(((first, -time_at_home, appearance), text))
  }

  pilots = if rosters.size == 1 { "1 pilot" } else { "{rosters.size} pilots" }
  "Job of {new_job.off_ship - wanted} min and {new_job.home - new_job.off_ship} min home, "
    + "wanted at {local_time(wanted, utc_offset)} ({clock_name(utc_offset)})\n"
    + able.sorted().map(((_, text)) => text).join("")
    + unable.join("")
    + "{pilots}: {on_time} on time, {able.size - on_time} late, {unable.size} not within 24 hours\n"
}

pub fn why_text(roster: Roster, new_job: Job, rules: Rules) -> Text {
  for minute in new_job.start..new_job.home {
    if credited_job(roster.jobs, minute) is some(job) { return "  On duty: {label_of(job)}\n" }
  }

  breaches = breach_texts(Roster { ..roster, jobs: roster.jobs + [new_job] }, rules)
  breaches.filter(((end, _)) => end > new_job.start)[0].1
}

fn runs_text(starts: [Int], utc_offset: Int) -> Text {
  var text = ""
  for start in starts {
    if not starts.has(start - 1) { text.add("  Starts {local_time(start, utc_offset)}") }
    if not starts.has(start + 1) { text.add(" to {local_time(start, utc_offset)}\n") }
  }

  text
}

fn verdict(complaints: Str) -> Text {
  if complaints.is_empty() { "passes" } else { "fails" }
}

fn short_day_text(roster: Roster, rules: Rules, from: Int) -> Text {
  day = model.first_short_day(roster.jobs, rules, from) else return ""
  date = local_time(day.midnight, day.utc_offset).replace(" 00:00", "")
  "  Calendar day {date} ({clock_name(day.utc_offset)})\n"
    + "    Too little rest: {day.rest} min, where {rules.min_rest} are required\n"
}

// The breaches that end after `from`. With none, it's the last, if any window after `from` fails.
fn remaining_text(roster: Roster, rules: Rules, from: Int) -> Text {
  breaches = breach_texts(roster, rules)
  (last_end, last) = breaches.last() else return ""
  if last_end <= from and model.failing_ends(roster.jobs, rules).any(end => end > from) {
    return last
  }

  breaches.filter(((end, _)) => end > from).map(((_, breach)) => breach).join("")
}

// Returns each breach's text, with the end of its window.
fn breach_texts(roster: Roster, rules: Rules) -> List<(Int, Text)> {
  all_rests = model.all_rests(roster.jobs, rules.min_gap)
  var texts = List<(Int, Text)>()
  for (end, _) in all_rests[1..] {
    rests = all_rests
      .map(((from, to)) => (max(from, end - 1440), min(to, end)))
      .filter(((from, to)) => from < to)
    faults = faults_text(rests.map(((from, to)) => to - from).sorted(), rules)
    if faults.is_empty() { continue }

    last = credited_job(roster.jobs, end - 1) else panic("a rest begins as duty ends")
    window = local_span(end - 1440, end, last.utc_offset)
    rows = table_text(window_rows(roster, end, rests, last.utc_offset))
    texts.push((end, "  Window {window} ({clock_name(last.utc_offset)})\n{faults}{rows}"))
  }

  texts
}

// The pieces are in order of length, with the longest last.
fn faults_text(pieces: [Int], rules: Rules) -> Text {
  Rules { min_rest, min_unbroken, max_pieces, .. } = rules
  (total, longest, held) = (pieces.sum(), pieces.last() else 0, pieces.last_items(max_pieces).sum())
  var text = ""
  if total < min_rest {
    text.add("    Too little rest: {total} min, where {min_rest} are required\n")
  }

  if longest < min_unbroken {
    text.add("    Longest rest too short: {longest} min, where {min_unbroken} are required\n")
  }

  if total >= min_rest and held < min_rest {
    text.add("    Too many pieces: {held} min in the longest {max_pieces}, ")
    text.add("where {min_rest} are required\n")
  }

  text
}

fn label_of(job: Job) -> Text {
  if job.line == new_job_line { "new job" } else { "line {job.line}" }
}

// The record that a minute is counted for, if it's on duty.
fn credited_job(jobs: [Job], minute: Int) -> Job? {
  jobs.filter(job => job.start <= minute < job.home).min_by(job => (job.start, job.line))
}

fn window_rows(roster: Roster, end: Int, rests: [(Int, Int)], utc_offset: Int) -> List<Row> {
  var duty_by_label = Map<Text, List<Int>>(), duty = 0, rest = 0, in_short_gaps = 0
  for minute in end - 1440..end {
    if credited_job(roster.jobs, minute) is some(credited) {
      duty_by_label.get_or_insert(label_of(credited), []).push(minute)
      duty += 1
    } else if rests.any(((from, to)) => from <= minute < to) {
      rest += 1
    } else {
      in_short_gaps += 1
    }
  }

  var rows = List<Row>()
  for label, minutes in duty_by_label {
    note = local_span(minutes[0], minutes[minutes.size - 1] + 1, utc_offset)
    rows.push(Row { label, minutes: minutes.size, note })
  }

  rows.push(Row { label: "all duty", minutes: duty })
  for at, (from, to) in rests {
    note = local_span(from, to, utc_offset)
    rows.push(Row { label: "rest {at + 1}", minutes: to - from, note })
  }

  pieces = if rests.size == 1 { "1 piece" } else { "{rests.size} pieces" }
  rows.push(Row { label: "all rest", minutes: rest, note: "in {pieces}" })
  if in_short_gaps > 0 {
    rows.push(Row { label: "short gaps", minutes: in_short_gaps })
  }

  rows
}

fn table_text(rows: [Row]) -> Text {
  label_width = rows.map(row => row.label.size).max() else 0
  number_width = rows.map(row => "{row.minutes}".size).max() else 0
  var text = ""
  for row in rows {
    number = "{row.minutes}".pad_start(number_width)
    text.add("    {row.label.pad_end(label_width)}  {number}  {row.note}".trim_end())
    text.add("\n")
  }

  text
}

fn local_span(from: Int, to: Int, utc_offset: Int) -> Text {
  "{local_time(from, utc_offset)} to {local_time(to, utc_offset)}"
}

pub fn local_time(minute: Int, utc_offset: Int) -> Text {
  "{Moment.from_seconds((minute + utc_offset) * 60)}".first_bytes(16).replace("T", " ")
}

fn clock_name(utc_offset: Int) -> Text { "UTC{offset_text(utc_offset)}" }

pub fn offset_text(utc_offset: Int) -> Text {
  sign = if utc_offset < 0 { "-" } else { "+" }
  "{sign}{(utc_offset.abs() / 60).zero_pad(2)}:{(utc_offset.abs() % 60).zero_pad(2)}"
}
