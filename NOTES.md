# Notes

## Open questions
None.

## Rules that must always hold
1. No time that I'm shown has moved in a direction that the publisher forbids, or further than the
   publisher allows, by its tolerance or by any limit that covers it. So with zero tolerance, I'm
   shown exactly the approved table.
2. My day's times are in the approved order, and on the same date. Two different times never become
   the same minute. Two that are already the same minute may stay so, or move apart, but never swap.
3. I'm shown times for just the days that were approved for my own town. A missing day is never
   filled in from another town, and no approved day is lost.
4. With `--follow`, I'm shown the two times exactly as far apart as they were approved.
5. An exception is always the approved time, and a reference is always a real town's approved table.
6. The account lists every time that changed, once and under its own town, and nothing else.
7. compliance.csv, and what the summary says of the period, the missing days and the limits, are
   true of the tables and limits that I gave, and of the dataset that was written.
8. The dataset and its account are written together or not at all, and never over other files. A
   build that succeeds never changes the group of my `--out` folder.
9. No two towns of a dataset that's built have names that differ only in spaces, punctuation,
   symbols, invisible characters or case.
10. Two lines of a file are never read as one row, whatever ends them.

## Other rules that a user would notice
### Input
- Input is UTF-8, and may be separated by commas, semicolons, tabs or bars, as its header shows.
  Spaces around a cell, and rows of empty cells, are ignored, but a space outside a cell's quotes is
  refused.
- A vertical tab, a form feed, U+0085, U+2028 and U+2029 are line breaks too, so they're refused
  inside a row. Before or after a whole row, they join nothing, and are ignored like spaces.
- A time is H:MM or HH:MM, from 00:00 to 23:59. So an isya after midnight can't be given.
- The whole build is refused for a blank or malformed time, a day whose times are out of order, a
  second row for a town and date (even an identical one), or a file of tables with no rows.
- A tolerance for a time that the tables don't have is refused, since it may be a misspelling. A
  file of tolerances may be just a header, and then nothing moves.
- When the tables' towns are compared (rule 9), an invisible character never counts, even one that
  Unicode calls a letter or a mark, such as U+3164 or U+FE0F. Nor does a mark that's a piece of a
  symbol, such as the slash of ≠. An accent with no letter or digit isn't a name.
- In a limit, `*` always means every kind, even if the tables have a column named `*`.
- Spaces around a name in `--follow` are ignored. A kind with a comma in its name can't be given.
- Any option that's given twice is refused.

### The dataset
- A town has one reference for all its days and times. On a day that its reference lacks, all of its
  times are exceptions.
- Where two neighboring times could meet, they share the minutes between them, so each may move less
  than its tolerance allows. They share by what each may move on that day in that town, so a limit
  on one can leave the other more of its own tolerance, and so can `--follow`. The two times that it
  names can't meet, so they don't share the minutes between them.
- `--follow` can change which references are chosen, and so how other times are shown too.

### Output
- Output is sorted by town (by bytes) and then by date, whatever the order of the input. The names
  of times are written in lower case.
- In exceptions.csv, "3 min too late" is counted from the approved time, and not from the edge of
  the tolerance. It may be within the tolerance, where a limit covers the time, its neighbor is
  close or `--follow` names it.
- compliance.csv gives a limit's minutes as plain numbers, so `01` is repeated as `1`.
- In the account, a name that a spreadsheet would run as a formula gets a ' before it. The dataset
  and `expand` keep names as they are.
- An empty `--out` folder keeps its permissions less the umask, so 2770 usually becomes 2750. It
  doesn't keep an access list or a sticky bit.
- An empty `--out` folder whose name is over 238 bytes can't have its group set. So it's refused,
  unless it and its parent are both in my own group, with no setgid bit.
- The warning for `--follow` comes after the summary. If the summary can't be printed, the folder
  stays, and `build` says so and exits with 2.
- `expand` prints nothing if a town that it would print is damaged or listed twice, or if that
  town's reference or the list of kinds is damaged.
