# Notes

## Rules that must always hold
1. A roster passes only if every rolling day, starting at any minute, keeps the rules, and it fails
   only if one doesn't. With `--from`, that's every rolling day that ends after TIME.
2. Shifting a whole roster by the same number of minutes never changes the new verdict. With
   `--from`, TIME is shifted too.
3. Gaps shorter than the association's minimum never count as rest. Nor does time on a job or on
   the journey home.
4. Every reported breach names a window whose duty minutes can be added up from the records.
5. More work never turns a failing roster into a passing one, and the new check never passes a
   roster that the old one fails.
6. Every roster that the two checks judge differently is listed.
7. Adding a job never changes how the daily check judges a day in which that job has no minute, and
   never turns a roster that fails the daily check into one that passes.
8. No rolling verdict depends on a clock. If all of a roster's starts have one offset, each of its
   days is judged, and all of its report is printed, on that clock.
9. A start is listed for a new job just if it's from TIME to 24 hours later, the job and its journey
   home share no minute with the pilot's duty, and with the job added, every rolling day that holds
   a minute of it or its journey home passes.
10. A pilot who passes the rolling check still passes with the job recorded at any listed start. At
    any other possible start, they'd fail it or be in two places at once.
11. More work never gives a pilot a start that they didn't have.
12. Shifting the records and TIME together shifts every start by as much.
13. Every breach that's shown with `--from` is one that `--all` shows without it, line for line, and
    none that ends after TIME is lost.
14. Neither report is printed if a job's `pilot` has no letter or digit, or holds `/`, `&` or `+`.
15. Punctuation or symbols in a name, unless between digits, never split a pilot's roster.
16. No comparison is printed if there are no records, or if `--from`'s TIME is more than 24 hours
    after the last time that anyone gets home.

## Other rules
- A roster is all of one pilot's records. Names are one pilot if they differ only in case, spacing,
  invisible characters, punctuation, symbols, or a letter's form, such as full width. I, i, İ and ı
  are one letter. Otherwise accents count.
- Between two digits, spaces aside, each punctuation mark or symbol counts as a hyphen. So `1.2` is
  `1-2`, but `12` and `1--2` are two other pilots.
- A letter or a decimal digit may be in any script, and in any form, such as `Ⓐ` or `②`, but an
  invisible one doesn't count. `ʻ` and `ʼ` (U+02BB, U+02BC) are punctuation. A sign for several
  letters, such as `™` or `№`, is a symbol.
- `/`, `&` and `+` are refused in any form: full width, small, raised, or in a sign such as `℅`.
- The comparison lists rosters in the order in which their pilots first appear.
- A roster is judged as a whole, or with `--from`, by all that remains. One that fails both checks
  in January is only listed with `--all`, or with a `--from` that leaves January out, even if it has
  a breach in February that the daily check misses.
- The time before a roster's first job and after its last is rest. So a file should begin a day
  before the time that matters.
- A pilot's name is spelled as in their earliest job. Of jobs that tie, the lowest offset wins.
- A job's clock is the UTC offset on its `start`. A window, and every line under it, is printed on
  the clock of the record that its last minute is counted for.
- The daily check judges each calendar day in which a job has a minute on the ship, on that job's
  clock, and no other days. A day is the 24 hours from its midnight, and all time on ships in them
  counts, whatever clock it was recorded on. So one date may be judged on two clocks.
- Of the short days, the one that begins first is reported, with its own offset. In a tie, the
  lowest offset wins.
- Records may come in any order, and may overlap or repeat. A shared minute counts once, for the job
  that began first, or in a tie for the earlier line. A record that adds no minute to a window isn't
  shown under it.
- A gap runs from getting home to the next job's start, and one of just the minimum is rest. It's
  judged by its whole length, but a window only gets the part that's inside it.
- The daily check has only the total. It counts every gap as rest, however short, and the journey
  home too.
- The edge of a window doesn't break a rest. Every window needs the total, but one that ends during
  a rest isn't judged on its longest rest or its pieces.
- Each spell of work between two rests gives at most one breach. Its window ends with the spell,
  where the rest is least.
- An extra break is never a piece too many: the longest pieces, as many as are allowed, have to hold
  the required rest. "Too many pieces" is only reported if the total is enough.
- One bad record stops the run, with no verdict on anyone. A blank journey home is bad, and not 0.
  Times have to be whole minutes, in the years 1 to 9998. Any seconds have to be zero, and not 60.
- In any column, and in the header too, a quoted cell is refused as a ditto mark if it holds a line
  ending and begins with a comma or a line ending (LF or CRLF). The message names the line on which
  its row begins. A row that isn't valid CSV, as with just one ditto mark, is refused for that.
- Records that aren't in UTF-8 are refused before any row is read. The message names the line that
  the first bad byte is on, even if its row began earlier.
- Each of the four columns has to be in the header just once, in any case. Others may share a name.
- If semicolons hide one of the four, quoted or not, the refusal says that cells need commas. A
  semicolon in another heading is no fault.
- There's no verdict on anyone either if the C module crashes, or if its periods or a day that it
  fails don't match the records.
- In the last line of either report, no count has thousands commas.

### With `--from`
- A pilot who's still short of rest after TIME fails, as rule 1 requires. If none of their breaches
  ends after TIME, the last is shown, so one that ended under `--min-rest` minutes before TIME may
  be repeated.
- A calendar day that ends after TIME is judged even if all of its jobs ended before TIME.
- TIME's offset only says which minute it is. Nothing is judged or printed on its clock.
- `--why` is one of the options for a new job, so it can't go with `--from` either.

### For a new job
- Pilots with the same first start go by when they last got home before it, which may be from a job
  that's booked after TIME. One with no duty before it comes first. Other ties, and the pilots with
  no start, go by first appearance.
- The breach that `--why` shows ends with its spell of work, as any breach does. So if that spell is
  a long booked one, its window may have no minute of the new job.
- The new job's clock is TIME's offset. A breach whose last minute is a booked job's is printed on
  that job's clock, though the starts are on TIME's.
- The daily check plays no part. Periods that don't match the records still stop the run.
- With no records, nobody can start on time, so the exit code is 1.
