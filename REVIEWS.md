# Reviews

## 2027-01-08, of commit 630f5f1

### What was tried
- About 4,600 comparisons and 160 new jobs on random rosters, against a separate model that goes
  minute by minute. They had overlaps, mixed clocks, dates around 1970, odd rule options, and
  `--from` on the edges of breaches and days. Verdicts, short days, the breaches that `--from` keeps,
  starts and exit codes all agreed with NOTES.md.
- Odd names, times, numbers and options, stray quotes, a BOM, CR line endings, files that are empty,
  cut short or doubled, links, a pipe, the report fed back in, and a missing main.foreign.
- A million jobs in three shapes took under 2 s in each report, and 200,000 pilots under 7 s.

### Bugs
**1. A ditto mark that a spreadsheet saved becomes a pilot, and hides a breach.** A `"` that's typed
in a spreadsheet's cell is written to CSV as `""""`:

    pilot,start,end,journey_home
    Ann,2027-01-04T00:00Z,2027-01-04T08:00Z,0
    """",2027-01-04T08:00Z,2027-01-04T16:00Z,0

- Right: line 3 is refused, with exit code 2. `"` names nobody, and Ann worked 16 hours on end. The
  owner has already called it a fault that a ditto mark loses a job, and README.md leads a user to
  expect a refusal. That ticket left other quoted cells alone, but this case wasn't put to the owner.
- Seen: `2 rosters: 0 judged differently, 0 failing both, 2 passing both`, and exit code 0. Without
  `--all`, nothing shows that one roster is called `"`. With `--job-at 2027-01-04T10:00Z
  --job-minutes 120 --job-home 0`, it prints `Ann: can start on time`, while she's on a ship.
- `”`, `〃` and `''` as the pilot also pass with exit code 0.

**2. Minor: a few kinds of apostrophe still split a roster.** Take the two jobs above, under
`Ka'ai` and `Kaʻai` (U+02BB), under `O'Neil` and `O՚Neil` (U+055A), or under ``O`Neil`` and
`O｀Neil` (U+FF40, the same mark in full width).

- Right: one roster that fails both checks, and exit code 1. NOTES.md says that the kind of
  apostrophe and full width make no difference.
- Seen: two rosters that pass both, and exit code 0. The look-alikes `′` (U+2032) for an apostrophe
  and `−` (U+2212) for a hyphen do the same.

### For the owner to decide
Each of these was seen. The first five are gaps that README.md or NOTES.md names, or close to one.

1. **`--from` can show a breach that ended before TIME, which the ticket rules out.** This is the
   open question in NOTES.md, and it reaches an ordinary monthly report. With just
   `Ann,2027-01-31T05:00+01:00,2027-01-31T20:00+01:00,30` and `--from 2027-02-01T00:00+01:00`, the
   ticket gives a pass and exit code 0. The program exits with 1 and lists January's breach as
   `passes the daily check, fails the rolling check`. That reads as a breach that the daily check
   missed, though without `--from` she fails both.
2. **Stray quotes can hide a job.** Give the two jobs above to Ann, with the ships `"Nordkap` and
   `Petrel"`, or with a ditto mark and a space and then a ditto mark. They're read as one job, and
   she passes with exit code 0. README.md names only the second case.
3. **A file that's cut in its last cell can pass.** Ann's job from 00:00 to 13:00 passes if its
   journey home of `120` is cut to `12`. If the columns are in another order, the same goes for an
   offset (`-03:30` to `-03`) or a name (`Anna` to `Ann`). README.md names only a number.
4. **Pilot numbers can split a roster too.** README.md advises them, but `007` and `7` are two
   pilots, and a spreadsheet drops such zeros. So are `Anne-Li` and `Anne Li`. Each half passes.
5. **Some answers leave out what a reader needs.**
   - A pilot whose last job was a year ago is offered a new job first.
   - Without `--from` or `--all`, a January day that fails both checks keeps a February breach off
     the list.
   - If a new job is 30 minutes before a booked one of 46 hours, `--why` shows only that one's last
     24 hours, with no `new job` line.
6. **There's no weekly rule.** Seven days of 06:00 to 20:00 pass, with 70 hours of rest. SPEC.md asks
   for none, but README.md says that the defaults follow the usual rule for seafarers, which also
   requires 77 hours in any seven days.

## 2027-01-08, a second review, of commit c4a2209
The code is the same as in the review above, so its bugs and questions are still open. This one
found no wrong answer on well-formed records, and two minor bugs.

### What was tried
- 7,000 comparisons and 1,000 new jobs against a new model, this time on every line of the report:
  each breach's table, line numbers and clock, the pilots' order and `--why`. They had many tied
  jobs, remarks of two lines, CRLF, offsets up to 23:59, leap days and the year 999. All agreed.
- 48 ways to write a time, and names in other scripts. Every character that has another case or
  form was tried against it. Only rare ones split a roster, such as `ŉ` and accents with no letter.
- Zero bytes, torn and empty rows, Latin-1, semicolons, two files joined, and a record in a remark.
- Closed streams, little memory, signals, a killed C process, a renamed program, a library cut
  short, one core, a busy machine, and twelve runs at once. None gave a wrong verdict.
- A million jobs for 3,000 pilots took under 3 s in either report. With a breach after nearly every
  job, printing 1 to 3 GB took 15 to 36 s and up to 2.5 GB of memory. A new job with `--min-gap 1`
  and 333 jobs a day for each pilot took 17 s, where README.md says 5 to 12.

### Bugs
**1. Minor: a blank-looking name becomes a pilot, and hides a breach.** Take the two jobs of the
first review's bug 1, with just U+2800 (a blank Braille cell) as the second one's pilot.

- Right: line 3 is refused, with exit code 2. NOTES.md says that a name with nothing to see is blank.
- Seen: `2 rosters: 0 judged differently, 0 failing both, 2 passing both`, and exit code 0.

**2. Minor: a run that can't finish may exit with 101.** Start `(sleep 1; cat jobs.csv) | tmp/main`
on any good records, and in that second send SIGKILL to the program's own child process.

- Right: exit code 3, which README.md gives for a run that couldn't finish. It lists no 101.
- Seen: `stopped: the process that starts src/legacy has ended`, and exit code 101. There's rightly
  no verdict. A crash in the C module itself does give 3.

### For the owner to decide
Each of these was seen, and none is in the list above.

1. **Any text in `pilot` is one pilot.** README.md warns only of spellings and ditto marks.
   - If two pilots share a ship as `Ann/Bo`, the job counts for neither. With `Ann` from 00:00 to
     08:00 and `Ann/Bo` from 08:00 to 16:00, both pass with exit code 0. For a new job at 10:00, it
     prints `Ann: can start on time`, while she's on a ship.
   - A booking for `TBD` makes a pilot who's offered new jobs. With Ann busy, it prints
     `TBD: can start on time` and exits with 0, though nobody can go. `-` and `#N/A` are pilots too.
2. **A run that judged no work looks like a clean one.** `--from 2072-01-01T00:00Z`, a slip for 2027,
   turns 16 hours on end into `1 passing both` and exit code 0. The report doesn't give TIME, and a
   second `--from` or `--min-rest` silently replaces the first. A bare header also exits with 0.
3. **Impossible records pass without a word.** A pilot may be on two ships at once, or board one
   while still on the way home. NOTES.md counts such minutes once, but they may be the only sign
   that a job has the wrong date or pilot.
4. **Keyboards split a roster in other alphabets.** `Ștefan` and `Ştefan` are two pilots, and so are
   `علي` and `علی`, though each pair is one name on two keyboards. So are `Νίκος` and `ΝΙΚΟΣ`, since
   Greek capitals drop the accent. Each half of 16 hours on end passes.
5. **Two pilots who are taken for one lose a line.** README.md names `Li Na` and `Lina`. If Li Na is
   on a ship and Lina is free, it prints only `Lina: can start 240 min late`, and exits with 1.
6. **Some refusals don't lead to the fault.** One Latin-1 `ø`, even in an ignored column, gives
   `the records aren't in UTF-8` with no line. A file with semicolons gives `pilot is missing from
   the header`. A lone ditto mark is reported at the next quoted cell's line, if there is one.
