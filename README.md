# pilot-rest

This command tells a harbor pilots' association whether its pilots get enough rest. It reads their
job records, judges each pilot's roster (all of their records) in two ways, and lists the rosters
that the two judge differently. It can also say who can take a new job, and when.

- **The daily check** is the old one, written in C. It subtracts the time on ships from each
  calendar day, and asks only whether enough is left. It counts every gap as rest, and the journey
  home too.
- **The rolling check** is the new one. It judges every rolling day, which is any 24 hours, and
  counts neither a short gap nor the journey home as rest. Each such day needs enough rest. Unless
  it ends during a rest, one piece also has to be long enough, and the longest few pieces have to
  hold the required amount.

## Checking the rosters
Run `stet build`, which needs a C compiler. It writes tmp/main, and a folder main.foreign that has
to stay beside it. Then name a file of records, as in `tmp/main test/jobs.csv`, or give them on
standard input:

```sh
tmp/main <<END
pilot,start,end,journey_home
Ann,2027-01-04T15:00+01:00,2027-01-04T22:30+01:00,30
Ann,2027-01-04T23:20+01:00,2027-01-05T06:00+01:00,45
Bo,2027-01-04T08:00+01:00,2027-01-04T16:00+01:00,40
END
```
```text
Ann: passes the daily check, fails the rolling check
  Window 2027-01-04 06:45 to 2027-01-05 06:45 (UTC+01:00)
    Too little rest: 495 min, where 600 are required
    line 2      480  2027-01-04 15:00 to 2027-01-04 23:00
    line 3      445  2027-01-04 23:20 to 2027-01-05 06:45
    all duty    925
    rest 1      495  2027-01-04 06:45 to 2027-01-04 15:00
    all rest    495  in 1 piece
    short gaps   20

2 rosters: 1 judged differently, 0 failing both, 1 passing both
```

Ann's night is split by midnight, so the daily check misses it. The report shows her breach: a
window of 24 hours that breaks a rule, with its minutes of duty and rest. A spell of work, from one
rest to the next, gets at most one breach. Bo passes both checks, so he's only counted.

The records are CSV in UTF-8, with commas between cells. Each time needs its offset from UTC, and
the offset on `start` is the job's clock. `journey_home` is in minutes, and other columns are
ignored. One bad record stops the run, with no verdict on anyone.

| Option | Default | Meaning |
|-|-|-|
| `--min-rest MINUTES` | 600 | The rest that a day needs, in both checks |
| `--min-unbroken MINUTES` | 360 | How long one piece of it has to be |
| `--max-pieces N` | 2 | How many pieces it may come in |
| `--min-gap MINUTES` | 60 | The shortest gap that counts as rest |
| `--all` | | Also lists the rosters that fail both checks or pass both |
| `--from TIME` | | Leaves out the breaches and days that are over by then |

**There's no weekly rule.** Only 24 hours at a time are judged, so working from 06:00 to 20:00 on
seven days in a row passes.

The exit code is 0 if every roster passes the rolling check, and 1 if any fails it. It's 2 for bad
input, which includes a header with no records, or for a missing main.foreign. Any other code means
that the run didn't finish. That's usually 3, but it's 101 if the helper process that runs the C
code is killed. NOTES.md has the finer rules.

## What's proved, and what's only tested
The proofs hold for any jobs and any options. They begin at a roster that has been read, and end
before its result is put into words. So they know nothing of a job that's missing from that roster.

These are **proved**, and `stet prove --list-claims` prints the exact claims:
- A roster passes the rolling check just if every 24 hours keep the rules. With `--from`, that means
  those that end after TIME. A short gap, a job or a journey home never counts as rest.
- Shifting a roster, along with any TIME, never changes its verdict, and moves its starts for a new
  job by as much. More work never turns a failure into a pass, or gives a pilot a new start.
- A roster that passes also keeps the daily check's rule, wherever midnight falls.
- Each breach in the comparison breaks just the rules that it names, and its duty and rest are what
  the records give. Every spell of work that breaks a rule has one, unless it's over by `--from`.
- The starts for a new job are all of the allowed ones and no others. A pilot who passes the rolling
  check still passes with the job at any of them. A reason that `--why` gives is a real overlap or
  a real breach.
- No report follows a refused record, and no comparison is made with no records or with `--from`
  too late.

Nothing is proved about the C code, so its duty periods and any day that it fails are **checked on
every run** against the records. If they're wrong, or it crashes, there's no report and the exit
code is 3. It's proved that no wrong periods or falsely failed day get through.

These are **only tested**:
- The records and the options are read rightly, the right ones are refused, and each pilot's
  spellings make one roster.
- The C code builds the right periods, and finds the first short day.
- The right rosters are listed, and a breach has the same lines with `--from` as without it.
- The pilots for a new job are in the right order, and are rightly called on time or late. `--why`
  gives the first reason, for just those who can't start on time.
- The reports' words and the exit codes are right.

The tests compare the whole output with that of a slow model, which goes minute by minute, on
generated records and options.

## Reporting from a given time
A roster is judged as a whole. So a pilot who fails both checks in January isn't listed, even if the
daily check misses a breach of theirs in February. `--from TIME` leaves out each breach and calendar
day that ends at or before TIME, which is written as in the records:

```sh
tmp/main --from 2027-02-01T00:00+01:00 <<END
pilot,start,end,journey_home
Ann,2027-01-12T05:00+01:00,2027-01-12T20:00+01:00,30
Ann,2027-02-09T16:00+01:00,2027-02-10T06:00+01:00,45
END
```
```text
Ann: passes the daily check, fails the rolling check
  Window 2027-02-09 06:45 to 2027-02-10 06:45 (UTC+01:00)
    Too little rest: 555 min, where 600 are required
    line 3    885  2027-02-09 16:00 to 2027-02-10 06:45
    all duty  885
    rest 1    555  2027-02-09 06:45 to 2027-02-09 16:00
    all rest  555  in 1 piece

1 roster: 1 judged differently, 0 failing both, 0 passing both
```

The verdicts, the counts and the exit code go by what remains. Earlier records still count as duty,
so a window or a day that TIME falls in is judged and printed whole. If a pilot has no breach after
TIME, but is still short of rest in 24 hours that end after it, they fail, and their last breach is
shown.

`--from` can't go with the options for a new job, including `--why`. It's refused if TIME is more
than 24 hours after the last time that anyone gets home, since that leaves no work to judge.

## Who can take the next ship
Describe a new job to get this report in place of the comparison. The job has 1 to 1440 minutes on
the ship, and 0 to 1440 for the journey home. Records after its time are jobs already booked.

```sh
tmp/main --job-at 2027-01-05T08:00+01:00 --job-minutes 240 --job-home 45 <<END
pilot,start,end,journey_home
Ann,2027-01-04T18:00+01:00,2027-01-05T06:30+01:00,30
Bo,2027-01-04T23:00+01:00,2027-01-05T01:00+01:00,30
Bo,2027-01-05T03:00+01:00,2027-01-05T06:00+01:00,30
END
```
```text
Job of 240 min and 45 min home, wanted at 2027-01-05 08:00 (UTC+01:00)
Bo: can start on time
  Starts 2027-01-05 08:00 to 2027-01-05 12:15
  Starts 2027-01-05 12:30 to 2027-01-06 08:00
Ann: can start 540 min late
  Starts 2027-01-05 17:00 to 2027-01-06 08:00
2 pilots: 1 on time, 1 late, 0 not within 24 hours
```

Each minute from the `--job-at` TIME to 24 hours later is tried. A pilot is allowed a start if the
job and its journey home share no minute with their duty, and every rolling day that holds a minute
of them passes. A `Starts` line gives the first and last start of a run, on TIME's clock. Whoever
can start soonest comes first, and in a tie, whoever has been home longest.

`--why` adds the reason for each pilot who can't start at TIME. That's the first record that's in
the way, as in `On duty: line 3`, or else the first breach that would end after TIME, which calls
the job `new job`. The rule options work as above, and `--all` can't be used. The exit code is 0 if
anyone can start on time, and 1 if nobody can. The other codes are as above.

## Limits
- Any time that has no record counts as free, so a file should begin a day before the time that
  matters. A pilot who's on leave is offered starts like anyone else, and may come first for having
  been home longest. A pilot with no records is unknown.
- The records give offsets and no time zone, so the day on which the clocks change is judged as 24
  hours, not 23 or 25.
- Case, spaces, punctuation and symbols make no difference to a name, except for marks between
  digits. But Åse and Ase, or Ann Lee and Lee Ann, make two rosters, and each may pass where the
  whole would fail. So do `007` and `7`, and lookalike letters from two keyboards, as in Ștefan and
  Ştefan. Two pilots of one name, or Li Na and Lina, make one. Where spellings may vary, use a pilot
  number with no zeros in front.
- Each pilot on a job needs a record of their own, so a `pilot` that holds `/`, `&` or `+` is
  refused, even if it's a real name. So is one with no letter or digit, such as `-` or a ditto mark.
  Any other text is taken for one pilot, such as `Lee, Ann`, `Ann and Bo`, `Ann\Bo` or `TBD`, or a
  ditto mark that Unicode files as a letter, such as `ʺ` (U+02BA) or `々`.
- Any pair of stray quotes can hide a job, since all that's between them is read as one cell. The
  ships `"Nordkap` and `Petrel"` on two lines make one record of the two. A bare ditto mark (`"`) is
  refused, but one with a space after it isn't, so write every cell out.
- A last line with no line ending is read, so a file that's cut anywhere in its last cell may go
  unnoticed. A journey home of `120` can become `12`, an offset of `-03:30` can become `-03`, and
  `Anna` can become `Ann`.

## Speed
These were measured on a machine with four cores, with a million jobs shared among 3,000 pilots.
Either report took under a second and about 210 MB. With a breach after nearly every job, the
comparison took about 4 seconds and 490 MB. With `--min-gap 1` and 333 jobs in one day for each
pilot, the report for a new job took from 8 to 19 seconds, by the jobs and rules that were tried.

## Where things are
Run `stet prove --thorough` and `stet test --thorough --scripts` to check a change.

| Files | What they do |
|-|-|
| src/main.stet, src/options.stet | Run the command, and work out which report is wanted |
| src/records.stet, src/names.stet, src/times.stet | Read the CSV into rosters, one for each pilot |
| legacy/ | The C module, which src/legacy.stet and src/legacy.c call |
| src/periods.stet, src/daily.stet | Check the C module's periods, and a day that it fails |
| src/rolling.stet, src/rest_rules.stet | The rolling check |
| src/timesheet.stet, src/findings.stet | Credit each minute to a record, and add up a breach's duty |
| src/comparison.stet | Runs both checks on a roster |
| src/starts.stet, src/availability.stet | Find a new job's starts, the pilots' order and why one can't start |
| src/report.stet | Words either report |
| src/windows.stet, src/proofs/ | The definitions of a passing day and an allowed start, and the lemmas |
| src/main.tests, src/scenes/ | Tests of the whole command, with a file for each subject |
| src/model.tests, src/model_report.tests | The slow model of both checks and the starts, and of the reports |
| test/ | Scripts that run the built program, on a sample and on a million jobs |
