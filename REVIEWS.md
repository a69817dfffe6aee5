# Reviews

## 2027-01-07, at fbd2dce
One small bug. No input made a time break its tolerance, a limit, its day's order or a `--follow`
gap, and none caused a panic.

### Bug: a line break in quotes is accepted if it's a lone carriage return
    printf 'town,date,imsak,subuh\nSolo,2027-01-01,04:00,04:10\n' > t.csv
    printf '",2027-01-02,04:01,04:11\r",2027-01-03,04:02,04:12\n' >> t.csv
    tmp/main build t.csv -o out && tmp/main expand out/dataset.json

- **Right answer:** refuse the file at line 3 with exit code 1, and write nothing. NOTES.md says
  "A row is one line. A cell with a line break in it is refused, even in quotes." A line feed in
  quotes is refused, and so is a lone carriage return outside them.
- **What it did:** it exited with 0. The two ditto marks joined two lines into one row, so the times
  of 2 January are gone, and those of 3 January belong to a new town, `,2027-01-02,04:01,04:11`.
  The only sign is in the summary: "Towns: 2" and "Missing days: 4".
- The name `"Banda<CR>Aceh"` is accepted too, and goes into the dataset with its line break.
- It's unlikely in practice, since a file whose lines all end in a lone carriage return is refused.

### For the owner to decide
README.md or NOTES.md names each of these, so none is counted as a bug. Each was tried.
1. **Should `build` say so when `--follow` leaves the pair no room?** With the sample's tolerances,
   `--follow imsak,subuh` moves neither time, and exceptions go from 7 to 61. The pair is also frozen
   if only subuh has a tolerance. The times are right, but the ticket says not to simply freeze the
   pair, and nothing that's printed says that it happened.
2. **Should the publisher be able to state the towns and the period?** The first 32 lines of
   sample/tables.csv build with "Towns: 1" and "Missing days: 0", though five towns are lost. A
   misspelled `Banda Acah`, or a Cyrillic letter in a name, becomes another town. Its row also escapes
   the real town's limits, and only the counts of towns and of missing days show it.
3. **Is "covers one approved time" enough of a check on a limit?** A row from 2026-01-08 to
   2027-01-03 is accepted for January 2027, and protects three days. So a mistyped date can leave part
   of Ramadan unprotected while the summary says "Limited times changed: 0". Only the number of
   covered times shows it.
4. **Is dataset.json still to have no checksum?** With 30 minutes added to one offset by hand,
   `expand` prints isya at 20:24 for 19:54 and exits with 0. A file that's cut short is refused.
5. **Will a build ever have several years and thousands of limits?** Ten years for 514 towns take
   11 seconds. With a row for imsak, subuh and maghrib in every town on each Monday and Thursday
   (about 3,100 rows), they take 125 seconds. One year with such rows takes 2 seconds.

### What was tried
- 4,000 random sets of tables, tolerances, limits and pairs, with missing days, tied times and times
  near midnight, against a separate reader. It checked each shown time, `expand`, changes.csv,
  compliance.csv and the summary's totals. Where a day's times were far apart, it also checked that
  each fit had the fewest entries, and then minutes.
- Odd text: names like formulas, numbers or the header, control characters, names that look alike,
  odd kinds, other encodings and line endings, files that were joined or given twice, and the
  program's own output as its input.
- Edges: the years 0000 and 9999, tolerances of 2^56 - 1, and a dozen forms of `--follow`.
- `--out` as a link, a file, an empty folder and a long name, two builds into one folder at once, and
  kills during a build. The folder was always whole or absent.
- Size: a year for 514 towns with 46,260 limits (2 s), ten years with an exact round trip (12 s), and
  3,000 towns with `--max-references 3000` (50 s).
