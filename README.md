# pilot-rest

Checks harbor pilots' rest in two ways, and lists the rosters that they judge differently. It can
also say who can take a new job, and when.

- **The daily check** is the old one, in C. It builds duty periods from the jobs, and subtracts them
  from each calendar day that a job is in, on that job's clock, which is the offset on its `start`.
- **The rolling check** keeps the C period builder, and adds the journey home to each job. Every 24
  hours need enough rest. Unless they end during a rest, one piece of it also has to be long enough,
  and the longest few pieces have to hold the required amount.

## Running it
`stet build` writes tmp/main, and the folder main.foreign that has to stay beside it. It needs a C
compiler. The records are CSV in UTF-8, with commas between cells, in a file or on standard input.
Times need their offset from UTC, `journey_home` is in minutes, and other columns are ignored.
test/jobs.csv begins:

    pilot,ship,start,end,journey_home
    Ann,Nordkap,2027-01-04T15:00+01:00,2027-01-04T22:30+01:00,30
    Ann,Petrel,2027-01-04T23:20+01:00,2027-01-05T06:00+01:00,45

And `tmp/main test/jobs.csv` begins:

    Ann: passes the daily check, fails the rolling check
      Window 2027-01-04 06:45 to 2027-01-05 06:45 (UTC+01:00)
        Too little rest: 495 min, where 600 are required
        line 2      480  2027-01-04 15:00 to 2027-01-04 23:00
        line 3      445  2027-01-04 23:20 to 2027-01-05 06:45
        all duty    925
        rest 1      495  2027-01-04 06:45 to 2027-01-04 15:00
        all rest    495  in 1 piece
        short gaps   20

| Option | Default | Meaning |
|-|-|-|
| `--min-rest MINUTES` | 600 | The rest that a day needs, in both checks |
| `--min-unbroken MINUTES` | 360 | How long one piece of it has to be |
| `--max-pieces N` | 2 | How many pieces it may come in |
| `--min-gap MINUTES` | 60 | The shortest gap that counts as rest |
| `--all` | | Also lists the rosters that fail both checks or pass both, which are otherwise just counted |
| `--from TIME` | | Leaves out the breaches and days that are over by then |

The defaults follow the usual rule for seafarers.

It exits with 0 if every roster passes the rolling check, 1 if any fails it, 2 for bad input or a
missing main.foreign, and 3 if it couldn't finish. A header with no records is bad input, except for
a new job. NOTES.md has the finer rules.

## Reporting from a given time
`--from TIME` leaves out each breach and calendar day that ends at or before TIME, which is written
as in the records. The verdicts, the list, the counts and the exit code go by what remains. Earlier
records still count as duty, so a window or a day that TIME falls in is judged and printed whole.
With these records, Ann fails both checks in January, which keeps her off the list:

    pilot,start,end,journey_home
    Ann,2027-01-12T05:00+01:00,2027-01-12T20:00+01:00,30
    Ann,2027-02-09T16:00+01:00,2027-02-10T06:00+01:00,45

But `tmp/main jobs.csv --from 2027-02-01T00:00+01:00` prints:

    Ann: passes the daily check, fails the rolling check
      Window 2027-02-09 06:45 to 2027-02-10 06:45 (UTC+01:00)
        Too little rest: 555 min, where 600 are required
        line 3    885  2027-02-09 16:00 to 2027-02-10 06:45
        all duty  885
        rest 1    555  2027-02-09 06:45 to 2027-02-09 16:00
        all rest  555  in 1 piece

    1 roster: 1 judged differently, 0 failing both, 0 passing both

There's one exception. If a pilot has no breach after TIME, but is still short of rest in 24 hours
that end after it, their last breach is shown and they fail.

`--from` works with `--all` and the rule options, but not with those for a new job. It's refused if
TIME is more than 24 hours after the last time that anyone gets home, since that leaves no work to
judge.

## Who can take the next ship
`--job-at TIME --job-minutes N --job-home N` describes a new job, and gives this report in place of
the comparison. TIME is written as in the records, and records after it are jobs already booked. The
job has 1 to 1440 minutes on the ship, and 0 to 1440 for the journey home. With these records:

    pilot,start,end,journey_home
    Ann,2027-01-04T18:00+01:00,2027-01-05T06:30+01:00,30
    Bo,2027-01-04T23:00+01:00,2027-01-05T01:00+01:00,30
    Bo,2027-01-05T03:00+01:00,2027-01-05T06:00+01:00,30

`tmp/main jobs.csv --job-at 2027-01-05T08:00+01:00 --job-minutes 240 --job-home 45` prints:

    Job of 240 min and 45 min home, wanted at 2027-01-05 08:00 (UTC+01:00)
    Bo: can start on time
      Starts 2027-01-05 08:00 to 2027-01-05 12:15
      Starts 2027-01-05 12:30 to 2027-01-06 08:00
    Ann: can start 540 min late
      Starts 2027-01-05 17:00 to 2027-01-06 08:00
    2 pilots: 1 on time, 1 late, 0 not within 24 hours

Each minute from TIME to 24 hours later is tried. A pilot is allowed a start if the job and its
journey home share no minute with their duty, and every rolling day that holds a minute of them
passes. A `Starts` line gives the first and last start of a run, on TIME's clock. Whoever can start
soonest comes first, and in a tie, whoever has been home longest.

`--why` adds the reason for each pilot who can't start at TIME. That's the record that's in the way,
as in `On duty: line 3`, or else the first breach that would end after TIME, which calls the job
`new job`. The rule options work as above, and `--all` can't be used. It exits with 0 if anyone can
start on time, 1 if nobody can, and 2 or 3 as above.

## Limits
- The program doesn't know who's on leave, or of pilots with no records. Someone who's away is
  offered starts like anyone else, and may come first for having been home longest.
- The records give offsets and no time zone, so the day on which the clocks change is judged as 24
  hours, not 23 or 25.
- Case, spaces, punctuation and symbols make no difference to a name, except that between two digits
  each mark counts as a hyphen, so `1-12` and `11-2` are two pilots. Åse and Ase, or Ann Lee and Lee
  Ann, make two rosters, and each may pass where the whole would fail. So do `007` and `7`, and
  lookalike letters from two keyboards, as in Ștefan and Ştefan. Two pilots of one name, or Li Na
  and Lina, make one. Where spellings may vary, use a pilot number with no zeros in front.
- Each pilot on a job needs a record of their own, so a `pilot` that holds `/`, `&` or `+`, in any
  width, is refused. A real name with those marks has to be written without them. `Lee, Ann` is one
  name, and other text, such as `Ann and Bo` or `TBD`, is taken for one pilot too. So are `Ann\Bo`,
  and a ditto mark that Unicode files as a letter, such as `ʺ` (U+02BA) or `々`.
- A last line with no line ending is read, so a file that's cut inside its last number can't be
  detected. A journey home of 120 that's cut to 12 goes unnoticed.
- Write every cell out. A `pilot` with no letter or digit, such as `-` or a ditto mark, is refused.
  So is a file with a bare ditto mark (`"`) in any column, or a quoted cell of several lines that
  begins with a comma or a line ending. But a ditto mark with a space after it looks like the start
  of a remark, and can hide the records up to the next one.

## What's proved
These hold for any jobs and any options, whenever there's a verdict. The proofs begin at a roster
that has been read, and stop at its finished comparison or starts, before those are put into words.
They only know the jobs in that roster. So work counts as rest if it's missing from the file, is
hidden by stray quotes, or has another spelling or other text in place of the pilot's name.

Of the rolling check's verdict:
- A roster passes if every 24 hours keep the rules, starting at any minute, and otherwise it fails.
  If the 24 hours end during a rest, only their total rest is judged. src/windows.stet has the exact
  definition. With `--from`, "every 24 hours" means those that end after TIME, here and below.
- Shifting a whole roster by the same number of minutes never changes the verdict, if any
  `--from` is shifted too.
- More work never turns a failing roster into a passing one, whether it's more jobs, longer ones or
  longer journeys home.
- A gap shorter than the minimum never counts as rest, and nor does a job or a journey home. A
  roster that passes has the required rest in every 24 hours, without those.
- A roster that passes also keeps the daily check's rule in every 24 hours, wherever midnight
  falls.

Of the breaches in the comparison:
- Each breach's window is 24 hours that break a rule. A spell of work, from one rest to the next,
  gets one breach if any window that ends during it breaks a rule, and otherwise none. Breaches come
  in order of time.
- With `--from`, that holds for the spells that end after TIME, so none of their breaches is lost.
  An earlier breach is only shown if it's the roster's last, and 24 hours that end after TIME fail.
- Each of a breach's lines of duty lies within the record that it names. They add up to its total,
  which is the number of minutes in the window that any record covers. Each of those minutes is
  shown once. Where jobs overlap, it goes to one that began first.
- A breach's clock is that of the record that its window's last minute is counted for.
- A breach shows all of its window's rest and nothing else, with each unbroken rest as one piece.
- It names the rules that those pieces break and no others, each with the right minutes. "Too many
  pieces" counts as broken only if the total is enough.

Of the starts for a new job:
- They're every allowed start from TIME to 24 hours later, and no other minute. They come in order
  of time, with each unbroken run as one. None puts the pilot in two places at once.
- A pilot who passes the rolling check still passes with the job recorded at any of them. At any
  other possible start, they'd fail it or be in two places at once.
- More work never gives a pilot a start that they didn't have.
- Shifting the records and TIME together shifts every start by as much.
- A record that `--why` names overlaps the new job at TIME, counting both journeys home. It only
  shows a breach if no record overlaps.
- That breach's window ends after TIME. With the new job added, the window breaks a rule, and its
  total of duty is right. It may hold no minute of the new job.

Of refusals:
- No comparison is made without a roster, or if `--from` is more than 24 hours after the last time
  that anyone gets home. No earlier `--from` is taken to be too late.
- Neither report is printed once a record has been refused. Which ones are refused is only tested.

## What's checked on every run
Nothing is proved about the C code, so two of its answers are compared with the records.

- The periods that it builds for the rolling check have to hold just the minutes of duty.
- A day that it fails has to be a calendar day on the clock of a job that has a minute on the ship
  in it, and has to end after any `--from`. It has to have the rest that C says, and that has to be
  too little. So no roster is ever said to fail the daily check and pass the rolling one.

If either is wrong, there's no verdict on anyone, and the exit code is 3. It's proved that these
checks let no such answer through, that the report isn't printed after one, and that the right
periods are never refused.

## What's only tested
- That the C code builds the right periods. That it misses no short day and reports the first, and
  that a real short day is never refused. So it's also only tested that another job never mends a
  short day, or changes a day that it has no minute in.
- Reading the records and the options, which includes each job's clock and refusing ditto marks.
  Refusing a `pilot` that has no letter or digit, or holds `/`, `&` or `+`. Telling which names are
  one pilot's, and choosing their spelling. Names are tried with every punctuation mark and symbol.
- That a breach is printed with the same lines with `--from` as without it.
- That of two jobs that begin together, the earlier line gets their shared minutes.
- The order of the pilots for a new job. That `--why` gives a reason for just those who can't start
  on time, that it's the first such record or breach, and that the breach is on the right clock.
- Choosing the rosters to list, printing the report, and the exit codes.

All that the command prints is compared with a slow model that goes minute by minute. That's done on
generated records of several pilots, mixed together, with generated clocks and options, and on
rosters of three days and of a month. Other tests give it a C module that's wrong or crashes. A
script runs a million jobs, which take about a second and 170 MB. Another asks which of 3,000 pilots
can take a job, with a million between them, which takes about as long. If each had hundreds of
rests in one day, as only a `--min-gap` of a few minutes allows, it could take 5 to 12 seconds.

## Where things are
| Files | What they do |
|-|-|
| legacy/ | The C module, which src/legacy.stet and src/legacy.c call |
| src/records.stet, src/names.stet | Read the CSV into rosters, one for each pilot |
| src/periods.stet, src/timesheet.stet | Check the C periods, and credit each minute to a record |
| src/daily.stet | Checks a day that the C module fails |
| src/rolling.stet, src/rest_rules.stet | The rolling check |
| src/starts.stet, src/availability.stet | Find a new job's starts, the pilots' order and why one can't start |
| src/windows.stet, src/proofs/ | The definitions of a passing day and an allowed start, and the lemmas |
| src/comparison.stet, src/report.stet | Run both checks, and word either report |
| src/model.tests, src/model_report.tests | The slow model of both checks and the starts, and of the reports |
