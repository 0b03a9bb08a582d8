# pilot-rest

Checks harbor pilots' rest in two ways, and lists the rosters that they judge differently.

- **The daily check** is the old one, in C. It builds duty periods from the jobs, and subtracts them
  from each calendar day.
- **The rolling check** keeps the C period builder, and adds the journey home to each job. Every 24
  hours need enough rest. Unless they end during a rest, one piece of it also has to be long enough,
  and the longest few pieces have to hold the required amount.

## Running it
`stet build` writes tmp/main, and the folder main.foreign that has to stay beside it. It needs a C
compiler. The records are CSV, in a file or on standard input. Times need their offset from UTC,
`journey_home` is in minutes, and other columns are ignored. test/jobs.csv begins:

    pilot,ship,start,end,journey_home
    Ann,Nordkap,2027-01-04T15:00+01:00,2027-01-04T22:30+01:00,30
    Ann,Petrel,2027-01-04T23:20+01:00,2027-01-05T06:00+01:00,45

And `tmp/main test/jobs.csv` begins:

    Ann: passes the daily check, fails the rolling check
      Window 2027-01-04 06:45 to 2027-01-05 06:45 (UTC+01:00)
        Too little rest: 495 min, where 600 are required
        line 2      480  2027-01-04 15:00 to 2027-01-04 23:00
        line 3      445  2027-01-04 23:20 to 2027-01-05 06:45
        all duty    925
        rest 1      495  2027-01-04 06:45 to 2027-01-04 15:00
        all rest    495  in 1 piece
        short gaps   20

| Option | Default | Meaning |
|-|-|-|
| `--min-rest MINUTES` | 600 | The rest that a day needs, in both checks |
| `--min-unbroken MINUTES` | 360 | How long one piece of it has to be |
| `--max-pieces N` | 2 | How many pieces it may come in |
| `--min-gap MINUTES` | 60 | The shortest gap that counts as rest |
| `--all` | | Also lists the rosters that fail both checks or pass both, which are otherwise just counted |

It exits with 0 if every roster passes the rolling check, 1 if any fails it, 2 for bad input and 3
if it couldn't finish. NOTES.md has the finer rules, and the questions for the association.

## What's proved
These hold for any jobs and any options, whenever there's a verdict. src/windows.stet defines what
it is for a day to pass.

- A roster passes the rolling check if every 24 hours pass, starting at any minute, and otherwise it
  fails. Each breach's window is 24 hours that don't pass.
- Shifting a whole roster by the same number of minutes never changes that verdict.
- A gap shorter than the minimum never counts as rest, and nor does a job or a journey home. A pilot
  who passes has the required rest in every 24 hours, without those.
- Each of a breach's lines of duty lies within the record that it names. They add up to its total,
  which is the number of minutes in the window that any record covers.

## What's checked on every run
Nothing is proved about the C code. The periods that it builds for the rolling check are compared
with the records, and if they differ there's no verdict. That it builds them right is only tested.

## What's only tested
- Reading the records, choosing the rosters to list, and printing the report, including which of
  the rules a breach is said to break.
- The daily check.
- That more work never turns a failing roster into a passing one, and that the rolling check never
  passes a roster that the daily one fails.

Both checks are compared with slow models that go minute by minute. A script runs a million jobs,
which take about 1.5 seconds and 160 MB.

## Where things are
| Files | What they do |
|-|-|
| legacy/ | The C module, which src/legacy.stet and src/legacy.c call |
| src/records.stet | Reads the CSV into rosters |
| src/periods.stet, src/timesheet.stet | Check the C periods, and credit each minute to a record |
| src/rolling.stet, src/rest_rules.stet | The rolling check |
| src/windows.stet, src/proofs/ | Its definition, and the lemmas |
| src/comparison.stet, src/report.stet | Run both checks, and word the result |
