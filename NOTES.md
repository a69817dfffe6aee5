# Notes

## Open questions
None.

## Rules that must always hold
1. No time that I'm shown has moved in a direction that the publisher forbids, or further than the
   publisher allows, by its tolerance or by any limit that covers it.
2. With zero tolerance, I'm shown exactly the approved table.
3. My day's times are in the approved order, and on the same date.
4. I'm shown times for just the days that were approved for my own town. A missing day is never
   filled in from another town, and no approved day is lost.
5. The account lists every time that changed, once and under its own town, and nothing else.
6. The dataset and its account are written together or not at all, and never over other files.
7. An exception is always the approved time, and a reference is always an approved table.
8. The summary's period and its counts of missing days are true of the tables that I gave.
9. No two towns of a dataset that's built have names that differ only in spaces, punctuation,
   symbols, invisible characters or case.
10. compliance.csv and the summary's "Limited times changed" are true of my limits, my tables and
    the dataset that was written. "Limits" is the true number of limits that it was built under.
11. With `--follow`, I'm shown the two times exactly as far apart as they were approved.
12. Two lines of a file are never read as one row, whatever ends them.
13. A build that succeeds never changes the group of my `--out` folder.

## Other rules that a user would notice
The owner has decided these:
- Tables and tolerances are CSV, and the dataset is JSON. dataset.json has no checksum, so `expand`
  and the app can't tell a plausible wrong time, such as an offset edited by hand, from a right one.
- Order is strict: two different times of a day never become the same minute. Two that are already
  the same minute may stay so, or move apart, but never swap.
- Only the order of a day's times is kept, and not the gaps between them, apart from the one that
  `--follow` names. Its second kind gets the fewest ranges and exceptions that it can, and then the
  fewest minutes. Its first then takes the fewest ranges and exceptions that it needs to follow.
- In `--follow`, a kind that the tables don't have is refused with exit code 1. Anything but two
  different names is a wrong option, with exit code 2.
- A reference is always a real town's approved table, and never an invented one such as an average.
- `--out` has the limits that README.md gives, and a space outside a cell's quotes is refused.
- Missing days are allowed, and `build` still exits with 0. Its summary always ends with the period,
  the sum of `missing_days` in towns.csv, and the number of towns where that isn't 0.
- A limit only tightens. Each way, a time may move by the least of its tolerance and of every row
  that covers it, whatever their order. References and offsets are chosen with the limits in view.
- A limit that could silently do nothing is refused: an unknown kind or town, a blank cell, a row
  that covers no approved time, or a file with no rows. One that's looser than the tolerance is fine.
- Only with `--limits`, the account has compliance.csv, where a time counts in every row that covers
  it, and the summary has "Limits" and "Limited times changed", where a time counts once.
- There's no option to state the towns or the period. Tables are yearly, so ten years with thousands
  of limits may be slow.

These were decided here, since SPEC.md is a short brief:
- The whole build is refused for a blank or malformed time, a day whose times are out of order, a
  second row for a town and date (even an identical one), or a file of tables with no rows. A file
  of tolerances may be just a header, and then nothing moves.
- A time is H:MM or HH:MM, from 00:00 to 23:59. So an isya after midnight can't be given.
- In a town's name, an invisible character never counts, even one that Unicode calls a letter or a
  mark, such as U+3164 or U+FE0F. Nor does a mark that's a piece of a symbol, such as the slash of
  ≠. An accent with no letter or digit isn't a name.
- The names of times, a limit's town, `--town` and `expand` ignore only case and how an accent was
  typed. The names of times are written in lower case.
- Input is UTF-8, and may be separated by commas, semicolons, tabs or bars, as its header shows.
  Spaces around a cell, and rows of empty cells, are ignored, in a file of limits too.
- A row is one line, which ends in LF or CR LF. A cell with a line break in it is refused, even in
  quotes. By rule 12, that means Unicode's others too: a vertical tab, a form feed, U+0085, U+2028
  and U+2029. Before or after a whole row, those five join nothing, and are ignored like spaces.
- An option that's given twice is refused. So there is one file of tolerances, one of limits, one
  `--follow` and one `--town`.
- A tolerance for a time that the tables don't have is refused, since it may be a misspelling.
- Where two neighboring times could meet, they share the minutes between them, so each may move less
  than its tolerance allows. They share by what each may move on that day in that town, so a limit
  on one can leave the other more of its own tolerance, and so can `--follow`. The two times that it
  names can't meet, so they don't share the minutes between them.
- `--follow` loosens nothing (rule 1). The pair moves only as far as both times may, so if one may
  move only earlier and the other only later, neither moves. That isn't refused. Its warning comes
  after the summary, and only if `build` exits with 0.
- A follower's exception is the approved time too (rule 7). So on a day when the pair moves, the
  follower gets there by an offset, even if that takes a range of one day.
- References are chosen with `--follow` in view, so it can change how other times are shown too.
- Spaces around a name in `--follow` are ignored. A kind with a comma in its name can't be given.
- In a limit, `*` always means every kind, even if the tables have a column named `*`.
- compliance.csv gives a limit's minutes as plain numbers, so `01` is repeated as `1`.
- A town has one reference for all its days and times. A reference town's own times never change.
- On a day that its reference lacks, all of a town's times are exceptions.
- In exceptions.csv, "3 min too late" is counted from the approved time, and not from the edge of
  the tolerance. It may be within the tolerance, where a limit covers the time, its neighbor is
  close or `--follow` names it.
- Output is sorted by town (by bytes) and then by date, whatever the order of the input.
- `missing_days` counts within the period from the first date of any town to the last of any. So
  days that every town lacks at either end, and a town with no rows at all, aren't counted.
- In the account, a name that a spreadsheet would run as a formula gets a ' before it. The dataset
  and `expand` keep names as they are.
- An empty `--out` folder keeps its permissions less the umask, so 2770 usually becomes 2750. It
  doesn't keep an access list or a sticky bit.
- An empty `--out` folder whose name is over 238 bytes can't have its group set. So it's refused,
  unless it and its parent are both in my own group, with no setgid bit.
- If the summary can't be printed, the folder stays, and `build` says so and exits with 2.
- `expand` prints nothing if a town that it would print is damaged or listed twice, or if that
  town's reference or the list of kinds is damaged.
