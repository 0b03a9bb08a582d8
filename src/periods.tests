import ./samples { DrawnJob, job_between, jobs_of, minutes }

test "a journey home can join two jobs into one period" {
  jobs = [
    job_between(0, 100, journey: 30),
    job_between(130, 200),
    job_between(300, 310, journey: 5),
  ]
  expect Periods.build(jobs).spans == [minutes(0, 200), minutes(300, 315)]
}

test "the real builder's periods are always accepted" (drawn: List<DrawnJob>) {
  expect Periods.build(jobs_of(drawn)).spans.size <= drawn.size
}

fn expect_refused(take answer: List<Span>) {
  Legacy.build_periods.answer_next(answer)
  jobs = [job_between(0, 10), job_between(10, 20), job_between(30, 40)]
  expect Periods.build(jobs) fails WrongPeriods {}
}

test "periods that lose, invent, split or reorder duty are refused" {
  expect_refused([minutes(0, 20)])
  expect_refused([minutes(0, 19), minutes(30, 40)])
  expect_refused([minutes(0, 40)])
  expect_refused([minutes(0, 20), minutes(30, 41)])
  expect_refused([minutes(0, 10), minutes(10, 20), minutes(30, 40)])
  expect_refused([minutes(30, 40), minutes(0, 20)])
}

test "added duty gives the periods that the C module builds with it" (
  drawn: List<DrawnJob>,
  extra: DrawnJob,
) {
  (jobs, added) = (jobs_of(drawn), jobs_of([extra]))
  expect Periods.build(jobs).with_duty(added[0].with_journey()).spans
    == Periods.build(jobs + added).spans
}
