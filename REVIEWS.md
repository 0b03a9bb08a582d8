# Reviews

## 2027-01-08, of commit 630f5f1

### What was tried
- About 4,600 comparisons and 160 new jobs on random rosters, against a separate model that goes
  minute by minute. They had overlaps, mixed clocks, dates around 1970, odd rule options, and
  `--from` on the edges of breaches and days. Verdicts, short days, the breaches that `--from` keeps,
  starts and exit codes all agreed with NOTES.md.
- Odd names, times, numbers and options, stray quotes, a BOM, CR line endings, files that are empty,
  cut short or doubled, links, a pipe, the report fed back in, and a missing main.foreign.
- A million jobs in three shapes took under 2 s in each report, and 200,000 pilots under 7 s.

### Bugs
**1. A ditto mark that a spreadsheet saved becomes a pilot, and hides a breach.** A `"` that's typed
in a spreadsheet's cell is written to CSV as `""""`:

    pilot,start,end,journey_home
    Ann,2027-01-04T00:00Z,2027-01-04T08:00Z,0
    """",2027-01-04T08:00Z,2027-01-04T16:00Z,0

- Right: line 3 is refused, with exit code 2. `"` names nobody, and Ann worked 16 hours on end. The
  owner has already called it a fault that a ditto mark loses a job, and README.md leads a user to
  expect a refusal. That ticket left other quoted cells alone, but this case wasn't put to the owner.
- Seen: `2 rosters: 0 judged differently, 0 failing both, 2 passing both`, and exit code 0. Without
  `--all`, nothing shows that one roster is called `"`. With `--job-at 2027-01-04T10:00Z
  --job-minutes 120 --job-home 0`, it prints `Ann: can start on time`, while she's on a ship.
- `”`, `〃` and `''` as the pilot also pass with exit code 0.

**2. Minor: a few kinds of apostrophe still split a roster.** Take the two jobs above, under
`Ka'ai` and `Kaʻai` (U+02BB), under `O'Neil` and `O՚Neil` (U+055A), or under ``O`Neil`` and
`O｀Neil` (U+FF40, the same mark in full width).

- Right: one roster that fails both checks, and exit code 1. NOTES.md says that the kind of
  apostrophe and full width make no difference.
- Seen: two rosters that pass both, and exit code 0. The look-alikes `′` (U+2032) for an apostrophe
  and `−` (U+2212) for a hyphen do the same.

### For the owner to decide
Each of these was seen. The first five are gaps that README.md or NOTES.md names, or close to one.

1. **`--from` can show a breach that ended before TIME, which the ticket rules out.** This is the
   open question in NOTES.md, and it reaches an ordinary monthly report. With just
   `Ann,2027-01-31T05:00+01:00,2027-01-31T20:00+01:00,30` and `--from 2027-02-01T00:00+01:00`, the
   ticket gives a pass and exit code 0. The program exits with 1 and lists January's breach as
   `passes the daily check, fails the rolling check`. That reads as a breach that the daily check
   missed, though without `--from` she fails both.
2. **Stray quotes can hide a job.** Give the two jobs above to Ann, with the ships `"Nordkap` and
   `Petrel"`, or with a ditto mark and a space and then a ditto mark. They're read as one job, and
   she passes with exit code 0. README.md names only the second case.
3. **A file that's cut in its last cell can pass.** Ann's job from 00:00 to 13:00 passes if its
   journey home of `120` is cut to `12`. If the columns are in another order, the same goes for an
   offset (`-03:30` to `-03`) or a name (`Anna` to `Ann`). README.md names only a number.
4. **Pilot numbers can split a roster too.** README.md advises them, but `007` and `7` are two
   pilots, and a spreadsheet drops such zeros. So are `Anne-Li` and `Anne Li`. Each half passes.
5. **Some answers leave out what a reader needs.**
   - A pilot whose last job was a year ago is offered a new job first.
   - Without `--from` or `--all`, a January day that fails both checks keeps a February breach off
     the list.
   - If a new job is 30 minutes before a booked one of 46 hours, `--why` shows only that one's last
     24 hours, with no `new job` line.
6. **There's no weekly rule.** Seven days of 06:00 to 20:00 pass, with 70 hours of rest. SPEC.md asks
   for none, but README.md says that the defaults follow the usual rule for seafarers, which also
   requires 77 hours in any seven days.
