# pilot-rest

Checks harbor pilots' rest in two ways, and lists the rosters that they judge differently.

- **The daily check** is the old one, in C. It builds duty periods from the jobs, and subtracts them
  from each calendar day that a job is in, on that job's clock, which is the offset on its `start`.
- **The rolling check** keeps the C period builder, and adds the journey home to each job. Every 24
  hours need enough rest. Unless they end during a rest, one piece of it also has to be long enough,
  and the longest few pieces have to hold the required amount.

## Running it
`stet build` writes tmp/main, and the folder main.foreign that has to stay beside it. It needs a C
compiler. The records are CSV, in a file or on standard input. Times need their offset from UTC,
`journey_home` is in minutes, and other columns are ignored. test/jobs.csv begins:

    pilot,ship,start,end,journey_home
    Ann,Nordkap,2027-01-04T15:00+01:00,2027-01-04T22:30+01:00,30
    Ann,Petrel,2027-01-04T23:20+01:00,2027-01-05T06:00+01:00,45

And `tmp/main test/jobs.csv` begins:

    Ann: passes the daily check, fails the rolling check
      Window 2027-01-04 06:45 to 2027-01-05 06:45 (UTC+01:00)
        Too little rest: 495 min, where 600 are required
        line 2      480  2027-01-04 15:00 to 2027-01-04 23:00
        line 3      445  2027-01-04 23:20 to 2027-01-05 06:45
        all duty    925
        rest 1      495  2027-01-04 06:45 to 2027-01-04 15:00
        all rest    495  in 1 piece
        short gaps   20

| Option | Default | Meaning |
|-|-|-|
| `--min-rest MINUTES` | 600 | The rest that a day needs, in both checks |
| `--min-unbroken MINUTES` | 360 | How long one piece of it has to be |
| `--max-pieces N` | 2 | How many pieces it may come in |
| `--min-gap MINUTES` | 60 | The shortest gap that counts as rest |
| `--all` | | Also lists the rosters that fail both checks or pass both, which are otherwise just counted |

The defaults follow the usual rule for seafarers.

It exits with 0 if every roster passes the rolling check, 1 if any fails it, 2 for bad input or a
missing main.foreign, and 3 if it couldn't finish. NOTES.md has the finer rules.

## Limits
- The records give offsets and no time zone, so the day on which the clocks change is judged as 24
  hours, not 23 or 25.
- Where spellings may vary, use a pilot number as the `pilot`. Åse and Ase, or Ann Lee and Lee Ann,
  make two rosters, and each may pass where the whole would fail. Two pilots of one name, or Li Na
  and Lina, make one.
- A last line with no line ending is read, so a file that's cut inside its last number can't be
  detected. A journey home of 120 that's cut to 12 goes unnoticed.
- Write every cell out. A file with a bare ditto mark (`"`) is refused, and so is a quoted cell of
  several lines that begins with a comma or a line ending. But a ditto mark with a space after it
  looks like the start of a remark, and can hide the records up to the next one.

## What's proved
These hold for any jobs and any options, whenever there's a verdict. The proofs begin at a roster
that has been read, and stop at its finished comparison, before that's put into words. They only
know the jobs in that roster. So work that's missing from the file, or is under another spelling of
the pilot's name, counts as rest.

Of the rolling check's verdict:
- A roster passes if every 24 hours pass, starting at any minute, and otherwise it fails. Those that
  end during a rest need only the total. src/windows.stet has the exact definition.
- Shifting a whole roster by the same number of minutes never changes the verdict.
- More work never turns a failing roster into a passing one, whether it's more jobs, longer ones or
  longer journeys home.
- A gap shorter than the minimum never counts as rest, and nor does a job or a journey home. A
  roster that passes has the required rest in every 24 hours, without those.
- A roster that passes also keeps the daily check's rule, wherever midnight falls.

Of its breaches:
- Each breach's window is 24 hours that don't pass. A spell of work, from one rest to the next, gets
  one breach if any window that ends during it doesn't pass, and otherwise none. They come in order
  of time.
- Each of a breach's lines of duty lies within the record that it names. They add up to its total,
  which is the number of minutes in the window that any record covers. Each of those minutes is
  shown once, and a shared one never goes to a job that began later than another.
- A breach's clock is that of the record that its window's last minute is counted for.
- A breach shows all of its window's rest and nothing else, with each unbroken rest as one piece.
- It names the rules that those pieces break and no others, each with the right minutes. "Too many
  pieces" counts as broken only if the total is enough.

## What's checked on every run
Nothing is proved about the C code, so two of its answers are compared with the records.

- The periods that it builds for the rolling check have to hold just the minutes of duty.
- A day that it fails has to be a calendar day on the clock of a job that has a minute on the ship
  in it. It has to have the rest that C says, and that has to be too little. So no roster is ever
  said to fail the daily check and pass the rolling one.

If either is wrong, there's no verdict on anyone, and the exit code is 3. It's proved that these
checks let no such answer through, that the report isn't printed after one, and that the right
periods are never refused.

## What's only tested
- That the C code builds the right periods. That it misses no short day and reports the first, and
  that a real short day is never refused. So it's also only tested that another job never mends a
  short day, or changes a day that it has no minute in.
- Reading the records and the options, which includes each job's clock and refusing ditto marks.
  Telling which names are one pilot's, and choosing their spelling.
- That of two jobs that begin together, the earlier line gets their shared minutes.
- Choosing the rosters to list, printing the report, and the exit codes.

All that the command prints is compared with a slow model that goes minute by minute. That's done on
generated records of several pilots, mixed together, with generated clocks and options, and on
rosters of three days and of a month. Other tests give it a C module that's wrong or crashes. A
script runs a million jobs, which take about 1.5 seconds and 170 MB.

## Where things are
| Files | What they do |
|-|-|
| legacy/ | The C module, which src/legacy.stet and src/legacy.c call |
| src/records.stet, src/names.stet | Read the CSV into rosters, one for each pilot |
| src/periods.stet, src/timesheet.stet | Check the C periods, and credit each minute to a record |
| src/daily.stet | Checks a day that the C module fails |
| src/rolling.stet, src/rest_rules.stet | The rolling check |
| src/windows.stet, src/proofs/ | Its definition, and the lemmas |
| src/comparison.stet, src/report.stet | Run both checks, and word the result |
| src/model.tests, src/model_report.tests | The slow model of both checks, and of the report |
