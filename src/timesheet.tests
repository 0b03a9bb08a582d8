import ./samples { DrawnJob, StartHour, job_between, jobs_of, minutes }

test "a job that begins on the journey home from another is credited with the remainder" {
  first = job_between(0, 100, journey: 60)
  second = job_between(130, 200)
  inside_first = job_between(10, 20)
  expect Timesheet.of([second, inside_first, first, first]).during(minutes(50, 190)) == [
    Entry { job: first, span: minutes(50, 160) },
    Entry { job: second, span: minutes(160, 190) },
  ]
}

test "a window that only touches a job has none of it" {
  sheet = Timesheet.of([job_between(0, 10), job_between(20, 30)])
  expect sheet.during(minutes(10, 20)).is_empty()
}

test "a window's entries add up to its minutes of duty" (drawn: List<DrawnJob>, hour: StartHour) {
  jobs = jobs_of(drawn)
  window = minutes(hour * 60, hour * 60 + 1440)
  var counted = 0
  for minute in window.start..window.end {
    if jobs.any(job => job.start <= minute < job.home) { counted += 1 }
  }

  expect total_minutes(Timesheet.of(jobs).during(window)) == counted
}
