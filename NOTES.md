# Notes

## Rules that must always hold
1. A roster passes just if every rolling day, starting at any minute, keeps the rules. With
   `--from`, that's every rolling day that ends after TIME.
2. Shifting a whole roster, and any TIME, by the same number of minutes never changes the rolling
   verdict, and shifts every start for a new job by as much.
3. Gaps shorter than the association's minimum never count as rest. Nor does time on a job or on
   the journey home.
4. Every reported breach names a window whose duty minutes can be added up from the records.
5. More work never turns a roster that fails either check into one that passes it, and never gives
   a pilot a start that they didn't have. Adding a job never changes how the daily check judges a
   day in which that job has no minute.
6. The rolling check never passes a roster that the daily check fails, and every roster that the
   two judge differently is listed.
7. No rolling verdict depends on a clock. If all of a roster's starts have one offset, each of its
   days is judged, and all of its report is printed, on that clock.
8. A start is listed for a new job just if it's from TIME to 24 hours later, the job and its journey
   home share no minute with the pilot's duty, and with the job added, every rolling day that holds
   a minute of them passes. So a pilot who passes the rolling check still passes at any listed
   start, and at any other possible one they'd fail it or be in two places at once.
9. Every breach that's shown with `--from` is one that `--all` shows without it, line for line, and
   none that ends after TIME is lost.
10. Punctuation or symbols in a name, unless between digits, never split a pilot's roster. Neither
    report is printed if a job's `pilot` has no letter or digit, or holds `/`, `&` or `+`.
11. No comparison is printed if there are no records, or if `--from`'s TIME is more than 24 hours
    after the last time that anyone gets home.

## Other rules
These are the ones that neither SPEC.md nor README.md gives.

### Names
- Invisible characters make no difference to a name, and nor does the form of a letter or a decimal
  digit, such as full width, `Ⓐ` or `②`. Any script will do, and I, i, İ and ı are one letter.
- `ʻ` and `ʼ` (U+02BB, U+02BC) are punctuation. A sign for several letters, such as `™` or `№`, is a
  symbol. `/`, `&` and `+` are refused in any form: full width, small, raised, or in a sign such
  as `℅`.
- Between two digits, spaces aside, each punctuation mark or symbol counts as a hyphen. So `1.2` is
  `1-2`, but `12` and `1--2` are two other pilots.
- A pilot's name is spelled as in their earliest job. Of jobs that tie, the lowest offset wins.

### Records
- Records may come in any order, and may overlap or repeat. A shared minute counts once, for the job
  that began first, or in a tie for the earlier line. A record that adds no minute to a window isn't
  shown under it.
- Times have to be whole minutes, in the years 1 to 9998, so any seconds have to be zero, and not
  60. A blank journey home is refused, and isn't 0.
- Each of the four columns has to be in the header just once, in any case. Others may share a name.
  If semicolons hide one of the four, quoted or not, the refusal says that cells need commas. If
  tabs do, it says that the column is missing.
- In any column, and in the header too, a quoted cell is refused as a ditto mark if it holds a line
  ending and begins with a comma or a line ending (LF or CRLF). A row that isn't valid CSV, as with
  just one ditto mark, is refused for that.
- A refusal names the line on which the bad row begins. But records that aren't in UTF-8 are refused
  before any row is read, with the line that the first bad byte is on.
- Of several mistakes, one in the options is named before one in the records, and options that can't
  go together before a bad time.

### The rolling check
- The time before a roster's first job and after its last is rest.
- A gap runs from getting home to the next job's start, and one of just the minimum is rest. It's
  judged by its whole length, but a window only gets the part that's inside it.
- An extra break is never a piece too many: the longest pieces, as many as are allowed, have to hold
  the required rest. "Too many pieces" is only reported if the total is enough.
- A breach's window ends with its spell of work, where the rest is least. It's printed, with every
  line under it, on the clock of the record that its last minute is counted for.

### The daily check
- It judges each calendar day in which a job has a minute on the ship, on that job's clock, and no
  other days. A day is the 24 hours from its midnight, and all time on ships in them counts,
  whatever clock it was recorded on. So one date may be judged on two clocks.
- Of the short days, the one that begins first is reported, with its own offset. In a tie, the
  lowest offset wins.

### The reports
- The comparison lists rosters in the order in which their pilots first appear.
- In the last line of either report, no count has thousands commas.

### With `--from`
- A calendar day that ends after TIME is judged even if all of its jobs ended before TIME.
- A breach that's over by TIME is only shown if it ended under `--min-rest` minutes before it.
- TIME's offset only says which minute it is. Nothing is judged or printed on its clock.

### For a new job
- The daily check plays no part.
- Pilots with the same first start go by when they last got home before it, which may be from a job
  that's booked after TIME. One with no duty before it comes first. Other ties, and the pilots with
  no start, go by first appearance.
- The new job's clock is TIME's offset. The breach that `--why` shows is placed and printed like any
  other, so it may be on a booked job's clock, and may have no minute of the new job.
- With no records, nobody can start on time, so the exit code is 1.
