# prayer-offsets

Remodels town-by-town prayer timetables as a few reference tables, with minute offsets and
exceptions for each town, within the tolerances and limits that the publisher sets.

    stet build -o tmp/prayer-offsets
    tmp/prayer-offsets build sample/tables.csv --tolerances sample/tolerances.csv --out tmp/edition
    tmp/prayer-offsets expand tmp/edition/dataset.json --town Bandung

`build` makes the dataset and its account. `expand` prints the times that the app will show, for
one town or for all. The sample's times were computed for illustration, so don't pray by them.

The exit code is 1 for a mistake in an input or an unknown town, and 2 for a wrong option or a file
that can't be read or written.

## What it reads
In every file, a row is one line, which ends in LF or CR LF. A line break inside a row, such as a
lone carriage return, is refused with its file and line, even in quotes.

**Tables** are one or more CSV files with the same header: `town`, `date`, and then any kinds of
time, in the order of the day. Leave out the row of a day that a town lacks.

    town,date,imsak,subuh,terbit,dhuha,dzuhur,ashar,maghrib,isya
    Bandung,2027-01-01,04:05,04:15,05:35,06:04,11:57,15:23,18:12,19:27

Write each town's name the same way throughout, and it's kept exactly as it is. Names are compared
by their letters, accents and digits alone, ignoring case and how an accent was typed. So
`Pare-Pare` beside `Parepare` is refused, in one file or two, and so is a name with no letter or
digit. These messages show an invisible character or an odd space by its code, as in
`Banda<U+00A0>Aceh`.

A real misspelling, such as `Banda Acah`, is still another town, and takes that row's day from the
real one. So is a name with a letter that only looks right, such as a Cyrillic `а`, or the
apostrophe U+02BC, which Unicode calls a letter.

**Tolerances** give the most minutes by which each kind of time may move each way. A 0 forbids that
direction. A kind that isn't listed may not move, and without `--tolerances`, none may.

    time,earlier,later
    imsak,1,0
    maghrib,0,1

**Limits** tighten the tolerances for some kinds of time, towns and dates. These keep imsak, subuh
and maghrib exact everywhere in Ramadan, and every time exact in Jakarta all year:

    time,earlier,later,town,from,to
    imsak,0,0,*,2027-02-08,2027-03-09
    subuh,0,0,*,2027-02-08,2027-03-09
    maghrib,0,0,*,2027-02-08,2027-03-09
    *,0,0,Jakarta,*,*

Give them with `--limits`, beside your own tables, since the sample has only January:

    tmp/prayer-offsets build 2027.csv -t tolerances.csv --limits ramadan.csv --out tmp/ramadan

A row covers the approved times of its kind, in its town, from the one date to the other, both
included. A `*` means every kind, every town, no first date or no last date. Names are matched
ignoring only case and how an accent was typed. Each way, a time may move by the least of its
tolerance and of every row that covers it. So a limit never loosens anything, and rows may overlap,
repeat or come in any order.

A limit that would silently do nothing is refused, with its file and line: an unknown kind or town,
a blank cell, malformed minutes or dates, `from` after `to`, a row that covers no approved time
(such as last year's Ramadan), a wrong header or a file with no rows. A row may reach beyond the
tables, or be looser than the tolerance.

## Letting one time follow another
Each kind of time is fitted by itself, so imsak and subuh may be shown 11 minutes apart where the
table has 10. `--follow` names two kinds, and shifts the first by the same minutes as the second, in
every town and on every day. They're then shown exactly as far apart as in that day's table.

    tmp/prayer-offsets build 2027.csv -t tolerances.csv --follow imsak,subuh --out tmp/together

**The pair moves only as far as both times may,** by their tolerances and their limits. So give both
the same direction, as here. In sample/tolerances.csv, imsak may move only earlier and subuh only
later, so with that file neither moves, and the dataset is larger.

    time,earlier,later
    imsak,0,1
    subuh,0,1

If either has a tolerance, but there's no direction in which both do, a build that succeeds says so
on standard error, and still exits with 0. Only the tolerances decide this, and not the limits.

    prayer-offsets: warning: imsak and subuh have no tolerance in the same direction, so with --follow neither moves

Any two kinds will do, and they're matched as in the tolerances. A kind that the tables don't have
is refused with exit code 1. Anything but two different names, or a second `--follow`, exits with 2.
The files and the summary keep their layout, and count the follower's changes like any others.

## What it writes
`--out` names a new or empty folder, which gets all its files or none: four, or five with
`--limits`. An empty one is replaced by a new one, so it has to be your own, and can't be a link or
be named as `.`. The folder that holds it has to exist.

An empty folder keeps its group and its setgid bit, and its files get the group that any file made
in it would. Where `build` can't keep those, as when you aren't in that group, it exits with 2 and
leaves the folder as it was. Name a new folder inside it instead.

| File | What it holds |
|-|-|
| dataset.json | The compact dataset, exceptions included. The app needs only this. |
| changes.csv | Each time that changed: as approved, as shown, by how many minutes and which way. |
| exceptions.csv | Each time that's stored outright, and why. An exception is always the approved time. |
| towns.csv | Each town's reference, its days and missing days, its counts and its largest shifts. |
| compliance.csv | Only with `--limits`: each limit, in your order, and how the times that it covers moved. |

In dataset.json, a day is a count from 1970-01-01, and a time is minutes after local midnight.

    {"kinds": ["subuh", "maghrib"],
     "references": [{"town": "Bogor", "days": [[20819, [258, 1093]], [20820, [259, 1093]]]}],
     "towns": [{"name": "Solo", "reference": 0, "spans": [[20819, 20820]],
                "adjustments": [{"offsets": [[20819, -17]], "exceptions": []},
                                {"offsets": [[20819, -15]], "exceptions": [[20820, 1089]]}]}]}

A town has one adjustment for each of the `kinds`. To look up a time:
1. If the day is in none of the town's `spans` (first and last day, inclusive), show nothing, even
   if its reference has that day.
2. If the adjustment's `exceptions` have the day, show that time.
3. Otherwise take the reference's time on that day, and add the last of the `offsets` that starts on
   or before it.

`build` then prints a summary, which always ends with the days that are missing:

    Period: 2027-01-01 to 2027-12-31
    Missing days: 130
    Towns with missing days: 26

The period runs from the first date of any town to the last of any. "Missing days" is the sum of
`missing_days` in towns.csv, which shows whose they are. They're allowed, so the exit code is still
0. Check the period and the count of towns too, since a file that's cut short may lose every town's
last days, or whole towns, and those aren't counted as missing.

With `--limits`, compliance.csv shows that each limit was kept. It gives how many approved times the
row covers, how many of those changed, and their largest shift each way. A time counts in every row
that covers it, and a missing day counts nowhere.

    time,earlier,later,town,from,to,covered,changed,most_earlier,most_later
    maghrib,0,0,*,2027-02-08,2027-03-09,15322,0,0,0

The summary then has two more lines, after "Times changed". The first is the number of limits that
were read, and so of rows in compliance.csv. A repeated row counts each time, and a blank one
doesn't count. In the second, each covered time counts once.

    Limits: 1
    Limited times changed: 0 of 15322

**Check "Limits" and `covered` against what you meant.** The program can't detect a row that your
file has lost, or a mistyped date that still covers some day. The times that are left out may then
move by their whole tolerance, while "Limited times changed" still says 0.

## How it chooses
References are real towns' tables, picked by a local search for a small dataset: at most 12, or
`--max-references N`. For each town and kind of time, it then fits the fewest ranges and exceptions,
and among those fits, the one that moves the fewest minutes. Both steps take the limits into
account, and a range may run across a limit's edge.

With `--follow`, the second kind is fitted in that way, and the first then takes the fewest ranges
and exceptions that it needs to follow. An exception is still always the approved time, so a day
when the pair moves may take a range of its own. The choice of references allows for that.

A computed year for 514 towns (12.7 MB of CSV) takes about 2 seconds on four cores. Its dataset is
0.4 MB if each time may move two minutes one way, and 3.5 MB if none may move. Every pair of towns
is compared, so 3,000 towns take about 30 seconds and 650 MB of memory.

With a minute's tolerance that year takes 0.50 MB, or 0.59 MB with the three Ramadan rows above. A
few limits for each town add little time, but 3,000 rows that each cover every town take 15 seconds.
It's still 0.50 MB with `--follow imsak,subuh`. A pair whose gap keeps changing costs more: 1.3 MB
with `--follow isya,subuh`.

## What's proved and what's tested
The proofs are about any `build` that succeeds. They relate the text of your files to the text of
the files that it writes, and to the summary's lines below "Times changed".

Proved of what it reads:
- Every file that's named is read. Each row goes to its own town and date, with each time under its
  own column's name, and the tables hold nothing else.
- Each tolerance goes to its own kind of time and its own direction. A kind that isn't listed may
  not move, and without `--tolerances`, none may.
- Each row of limits becomes one limit, in order, with its own kind, minutes, town and dates. Each
  covers an approved day.
- The two kinds of `--follow` are the ones that are named before and after its comma.

Proved of the dataset, by the three steps of the lookup above:
- Every approved time is shown, on its own date, and no further earlier or later than its tolerance
  allows. So a time with zero tolerance is shown exactly.
- No time is shown further earlier or later than any limit that covers it allows.
- With `--follow`, the two times are shown exactly as far apart as they were approved, on every day.
- No two of a day's times swap, and no two different ones become the same minute.
- A town shows nothing on a day that its own table lacks.
- Every exception is the approved time.
- Each reference is one of the approved tables, unchanged, and there are at most `--max-references`.
- No two towns have the same name by the program's comparison. That it compares just letters,
  accents and digits is only tested.
- Towns are in order of name, and offsets in order of date.
- dataset.json holds that same dataset, as Stet's JSON library reads it.

Proved of the account:
- changes.csv has each time that changed, once, under its own town and with its true values, and it
  has no other row.
- exceptions.csv has just the dataset's exceptions, with their times and reasons, by town and date.
  Every run checks that each exception has a reason, and stops if one has none.
- towns.csv has a row for each town, with its own reference, its largest shifts, and its counts of
  missing days, ranges, exceptions and changes.
- compliance.csv has a row for each limit, in order, which repeats it and gives the true number of
  times that it covers, the number of those that changed, and their largest shifts. A last step
  removes needless quotes from the file, and every run checks that this changed no cell.
- "Limits" is the number of limits that were read, and that the dataset was built under.
- Both numbers in "Limited times changed" are true. A time that several limits cover counts once.
- The summary's period, its missing days and its towns with missing days are true of the tables.

Where the proofs stop:
- They rely on Stet's libraries to trim spaces, match names in any case, read dates, and read and
  write CSV and JSON. They end where each file's text is handed over to be saved.
- They don't say that a good input is accepted, that a bad one is refused, or that nothing crashes.
- They don't say that the dataset is small. One that stored every time as an exception would meet
  them all.

Only tested:
- Which inputs are accepted or refused, the messages, when `--follow` warns, the command line and
  the summary's first five lines.
- Which characters of a name count. The tests try every letter, number, space, punctuation mark,
  symbol and invisible character in Unicode.
- Finding a file's separator, and that two lines are never read as one row, whatever ends them and
  wherever a stray quote is.
- That dataset.json has the field names and the layout shown above.
- The names of the account's columns, the order of a town's rows in changes.csv, and `days` in
  towns.csv.
- That the references are well chosen, and that each town gets the fewest ranges and exceptions, as
  "How it chooses" describes, with or without `--limits` and `--follow`.
- That an exception is only made where it's needed, and that a reference town's own times don't
  change.
- That the order of the limits makes no difference.
- That without `--limits` there's no "Limits" or "Limited times changed", and that without
  `--follow` each kind of time is fitted by itself.
- That the folder gets all its files or none, and replaces nothing, through kills, power cuts and a
  second run.
- That an empty `--out` folder keeps its group and its setgid bit, or else is refused.
- All of `expand`. It checks the layout and each day's order as it runs, since the file may have
  been edited, but it doesn't know the approved times or the tolerances.

test/whole_country.py also checks all 1.5 million times of the year above, and every row of their
account, with a reader of its own. It then checks each time and compliance.csv under 1,545 limits,
and each time with two different pairs for `--follow`.
