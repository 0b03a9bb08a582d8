# Notes

## Open questions for the owner
1. **What are the association's numbers?** SPEC.md gives none. The defaults follow the usual rule
   for seafarers: 10 hours of rest in 24, in at most 2 pieces, one of them 6 hours long. A gap has
   to last an hour to be rest. Each is an option.
2. **Did the old check count the journey home?** Taken as no: its duty ends when the pilot leaves
   the ship. The new check gives the same period builder jobs that end when the pilot gets home.
3. **Does the edge of a window break a rest?** If it did, a pilot who sleeps the same 10 hours every
   night would fail, since some window sees 5 hours at each end. So every window needs the total,
   but one that ends during a rest isn't judged on its longest rest or its pieces.
4. **Is an extra break a piece too many?** Taken as no, or a pilot could mend a breach by working
   through the break. The longest pieces, as many as are allowed, have to hold the required rest.
5. **What came before a roster's first job, and after its last?** Taken as rest. So a file should
   begin a day before the time that matters.
6. **Do pilots have numbers that the records could use?** A name that's spelled in two ways, such as
   Åse and Ase, or Ann Lee and Lee Ann, makes two rosters, and each may pass where the whole would
   fail. Two pilots of one name, or Li Na and Lina, make one. A number as the `pilot` avoids both.
7. **Should the daily check's midnight follow summer time?** Taken as no, since the records give
   offsets and no time zone. So 10:00 to 01:00 in July passes the daily check, but fails it if the
   roster begins in January, and then the checks agree and the roster isn't listed. Following the
   clocks would need the port's time zone, and a C module that knows days of 23 and 25 hours.
8. **Is a roster judged as a whole?** Taken as yes. One that fails both checks in January is only
   listed with `--all`, even if it has a breach in February that the daily check misses.
9. **Should valid CSV be refused if it looks damaged?** Taken as no. A last line with no line ending
   is read, so a journey home of 120 that's cut to 12 goes unnoticed. And two bare ditto marks (`"`)
   in an ignored column quote all that's between them, so those records are read as one.

## Rules that must always hold
1. A roster passes only if every rolling day, starting at any minute, keeps the rules, and it fails
   only if one doesn't.
2. Shifting a whole roster by the same number of minutes never changes the new verdict.
3. Gaps shorter than the association's minimum never count as rest. Nor does time on a job or on
   the journey home.
4. Every reported breach names a window whose duty minutes can be added up from the records.
5. More work never turns a failing roster into a passing one, and the new check never passes a
   roster that the old one fails.
6. Every roster that the two checks judge differently is listed.

## Other rules
- A roster is all of one pilot's records. Names are one pilot if they differ only in case, spacing,
  invisible characters, the kind of apostrophe or hyphen, or a letter's form, such as full width.
  I, i, İ and ı are one letter. Otherwise accents count. A name with nothing to see is blank.
- Rosters are listed in the order in which their pilots first appear.
- A pilot's name is spelled as in their earliest job. Of jobs that tie, the lowest offset wins.
- A job's clock is the UTC offset on its `start`. A window, and every line under it, is printed on
  the clock of the record that its last minute is counted for. The rolling verdict doesn't depend on
  any clock.
- The daily check judges each calendar day in which a job has a minute on the ship, on that job's
  clock, and no other days. A day is the 24 hours from its midnight, and all time on ships in them
  counts, whatever clock it was recorded on. So one date may be judged on two clocks.
- Of the short days, the one that begins first is reported, with its own offset. In a tie, the
  lowest offset wins.
- Records may come in any order, and may overlap or repeat. A shared minute counts once, for the job
  that began first, or in a tie for the earlier line. A record that adds no minute to a window isn't
  shown under it.
- A gap runs from getting home to the next job's start, and one of just the minimum is rest. It's
  judged by its whole length, but a window only gets the part that's inside it.
- The daily check has only the total. It counts every gap as rest, however short.
- Each spell of work between two rests gives at most one breach. Its window ends with the spell,
  where the rest is least.
- "Too many pieces" is only reported if the total is enough.
- One bad record stops the run, with no verdict on anyone. A blank journey home is bad, and not 0.
  Times have to be whole minutes, in the years 1 to 9998.
- In any column, and in the header too, a quoted cell is refused as a ditto mark if it holds a line
  ending and begins with a comma or a line ending (LF or CRLF). The message names the line on which
  its row begins. A row that isn't valid CSV, as with just one ditto mark, is refused for that.
- Each of the four columns has to be in the header just once, in any case. Others may share a name.
- There's no verdict on anyone either if the C module crashes, or if its periods or a day that it
  fails don't match the records.
