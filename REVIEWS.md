# Reviews

## 2027-01-07, at ca21f13
No new bug. This second review looked where the one below didn't. The code is the same, so that
review's bug and questions still stand.

### For the owner to decide
Neither is counted as a bug, since each follows from what README.md says. Each was tried.
1. **Should the summary say how many limits were read?** A file of limits that's cut short at the end
   of a line still builds. With the sample, and rows that keep imsak, subuh and maghrib exact from
   2027-01-08 to 2027-01-20, losing the last row lets 38 of those maghribs move. The summary says
   "Limited times changed: 0 of 156", which looks as good as the whole file's "0 of 234". The row is
   also absent from compliance.csv. README.md warns of a file that's cut short only for the tables.
2. **Should an empty `--out` folder keep its group?** It's replaced by a new one, which keeps its
   permissions but not its group or its setgid bit. A folder that was shared with a group, with mode
   2750, came back as 750 in the builder's own group. That would shut colleagues out, and nothing
   that's printed says so.

### What was tried
- The ticket's "without it, every file and every line printed is as before", against a build of
  630e8e1. 3,000 random inputs and three builds of a year for 514 towns were the same, byte for byte.
- The fewest entries where times are close, tied or near midnight. In 3,000 random builds with a
  limit, just one time or one `--follow` pair could move. A separate search, which took the allowed
  shifts from the rules alone, found the same entries and minutes, and the same for the follower's
  entries.
- Each town's reference, against an exact fit to every reference that was chosen, for 514 towns at
  three tolerances. None could have had fewer entries. At most 7 could have moved fewer minutes with
  as many entries, which isn't promised. Towns with the same table got the same reference, and a
  twin of a reference town didn't move.
- The dataset never grew with a looser tolerance (0 to 30 minutes) or more references (1 to 50). One
  core and four wrote the same files.
- Other shapes of that year, each in under 5 s: 6,168 shuffled files, a limit for every town and day
  (187,610 rows), alternate days, a different month for each town, rows of 00:00 and 23:59, and one
  row dated 2072. If every town lacks a random 5% of its days, the dataset doubles, to 1.0 MB.
- 32 odd names, as towns and as kinds, through `--limits`, compliance.csv, `expand` and a second
  build. Line numbers in messages, after blank lines and open quotes.
- Inputs through links and pipes, file names that aren't UTF-8, a closed standard output, and a write
  that fails partway, which left nothing behind.
- `expand` on datasets with a repeated day or field, a missing field, a null, a fraction, an endless
  span and deep nesting. Each was refused.

## 2027-01-07, at fbd2dce
One small bug. No input made a time break its tolerance, a limit, its day's order or a `--follow`
gap, and none caused a panic.

### Bug: a line break in quotes is accepted if it's a lone carriage return
    printf 'town,date,imsak,subuh\nSolo,2027-01-01,04:00,04:10\n' > t.csv
    printf '",2027-01-02,04:01,04:11\r",2027-01-03,04:02,04:12\n' >> t.csv
    tmp/main build t.csv -o out && tmp/main expand out/dataset.json

- **Right answer:** refuse the file at line 3 with exit code 1, and write nothing. NOTES.md says
  "A row is one line. A cell with a line break in it is refused, even in quotes." A line feed in
  quotes is refused, and so is a lone carriage return outside them.
- **What it did:** it exited with 0. The two ditto marks joined two lines into one row, so the times
  of 2 January are gone, and those of 3 January belong to a new town, `,2027-01-02,04:01,04:11`.
  The only sign is in the summary: "Towns: 2" and "Missing days: 4".
- The name `"Banda<CR>Aceh"` is accepted too, and goes into the dataset with its line break.
- It's unlikely in practice, since a file whose lines all end in a lone carriage return is refused.

### For the owner to decide
README.md or NOTES.md names each of these, so none is counted as a bug. Each was tried.
1. **Should `build` say so when `--follow` leaves the pair no room?** With the sample's tolerances,
   `--follow imsak,subuh` moves neither time, and exceptions go from 7 to 61. The pair is also frozen
   if only subuh has a tolerance. The times are right, but the ticket says not to simply freeze the
   pair, and nothing that's printed says that it happened.
2. **Should the publisher be able to state the towns and the period?** The first 32 lines of
   sample/tables.csv build with "Towns: 1" and "Missing days: 0", though five towns are lost. A
   misspelled `Banda Acah`, or a Cyrillic letter in a name, becomes another town. Its row also escapes
   the real town's limits, and only the counts of towns and of missing days show it.
3. **Is "covers one approved time" enough of a check on a limit?** A row from 2026-01-08 to
   2027-01-03 is accepted for January 2027, and protects three days. So a mistyped date can leave part
   of Ramadan unprotected while the summary says "Limited times changed: 0". Only the number of
   covered times shows it.
4. **Is dataset.json still to have no checksum?** With 30 minutes added to one offset by hand,
   `expand` prints isya at 20:24 for 19:54 and exits with 0. A file that's cut short is refused.
5. **Will a build ever have several years and thousands of limits?** Ten years for 514 towns take
   11 seconds. With a row for imsak, subuh and maghrib in every town on each Monday and Thursday
   (about 3,100 rows), they take 125 seconds. One year with such rows takes 2 seconds.

### What was tried
- 4,000 random sets of tables, tolerances, limits and pairs, with missing days, tied times and times
  near midnight, against a separate reader. It checked each shown time, `expand`, changes.csv,
  compliance.csv and the summary's totals. Where a day's times were far apart, it also checked that
  each fit had the fewest entries, and then minutes.
- Odd text: names like formulas, numbers or the header, control characters, names that look alike,
  odd kinds, other encodings and line endings, files that were joined or given twice, and the
  program's own output as its input.
- Edges: the years 0000 and 9999, tolerances of 2^56 - 1, and a dozen forms of `--follow`.
- `--out` as a link, a file, an empty folder and a long name, two builds into one folder at once, and
  kills during a build. The folder was always whole or absent.
- Size: a year for 514 towns with 46,260 limits (2 s), ten years with an exact round trip (12 s), and
  3,000 towns with `--max-references 3000` (50 s).
