# prayer-offsets

prayer-offsets is a command that makes town-by-town prayer timetables small enough for an app to
store offline. It's for the people who prepare the offline edition of an Indonesian prayer times
app, and for the timetables' publisher, who decides how far a time may move and checks what did.

Towns' times tend to rise and fall together through the year. So the program keeps the whole tables
of just a few towns, which are called *references*. Each town is then stored as *offsets*, which are
the minutes to add to its reference's times over a range of dates. The publisher gives each kind of
time, such as subuh, a *tolerance*, which is how far it may move from the approved time. Where an
offset would move a time too far, the approved time is stored outright, as an *exception*.

## Making an edition
Run the examples from the top of this project. The first command compiles the program. The second
reads January's tables for six towns, with their tolerances, and prints a summary of what it made.
The sample's times were computed for illustration, so don't pray by them.

    $ stet build -o tmp/prayer-offsets
    $ tmp/prayer-offsets build sample/tables.csv -t sample/tolerances.csv --out tmp/edition
    Towns: 6
    Reference tables: 1
    Offset ranges: 81
    Exceptions: 7
    Times changed: 572 of 1480
    Period: 2027-01-01 to 2027-01-31
    Missing days: 1
    Towns with missing days: 1

`build` never replaces files, so remove tmp/edition before you run it again. That folder now holds
the dataset for the app, and an account of it for the publisher.

| File | What it holds |
|-|-|
| dataset.json | The compact dataset, exceptions included. The app needs only this. |
| changes.csv | Each time that changed: as approved, as shown, by how many minutes and which way. |
| exceptions.csv | Each time that's stored outright, and why. An exception is always the approved time. |
| towns.csv | Each town's reference, its days and missing days, its counts and its largest shifts. |
| compliance.csv | Only with `--limits`: each limit, in your order, and how the times that it covers moved. |

`expand` prints the times that the app will show, for one town or, without `--town`, for all. Here,
Bandung's subuh on 1 January has moved from the approved 04:15 to 04:16.

    $ tmp/prayer-offsets expand tmp/edition/dataset.json --town Bandung | head -3
    town,date,imsak,subuh,terbit,dhuha,dzuhur,ashar,maghrib,isya
    Bandung,2027-01-01,04:05,04:16,05:34,06:04,11:57,15:23,18:12,19:28
    Bandung,2027-01-02,04:05,04:16,05:34,06:04,11:57,15:23,18:12,19:28

The exit code is 1 for a mistake in an input or an unknown town, and 2 for a wrong option or a file
that can't be read or written.

### Your own files
The **tables** are one or more CSV files with the same header: `town`, `date`, and then any kinds of
time, in the order of the day. Write each town's name the same way throughout.

    town,date,imsak,subuh,terbit,dhuha,dzuhur,ashar,maghrib,isya
    Bandung,2027-01-01,04:05,04:15,05:35,06:04,11:57,15:23,18:12,19:27

Leave out the row of a day that a town lacks. Missing days are allowed, so the exit code is still 0,
and the app shows nothing on them. The summary's period runs from the first date of any town to the
last of any, and "Missing days" counts the days in it that each town lacks. `missing_days` in
towns.csv shows whose they are.

The **tolerances**, which you give with `-t` or `--tolerances`, are the most minutes by which each
kind of time may move each way. A 0 forbids that direction. A kind that isn't listed may not move,
and without this file, none may.

    time,earlier,later
    imsak,1,0
    maghrib,0,1

### What the program can't detect
- **Check the summary's period and its count of towns.** A file that's cut short may lose every
  town's last days, or whole towns, and those aren't counted as missing.
- **A misspelled name is another town.** A row for `Banda Acah` takes its day from Banda Aceh. So
  does a name with a letter that only looks right, such as a Cyrillic `а`, or the apostrophe U+02BC,
  which Unicode calls a letter.
- **With `--limits`, check "Limits" and `covered` against what you meant** (see below). The program
  can't detect a row that your file has lost, or a mistyped date that still covers some day. The
  times that are left out may then move by their whole tolerance, while "Limited times changed"
  still says 0.
- **Don't edit dataset.json.** It has no checksum, so `expand` and the app can't tell a plausible
  wrong time, such as an offset that was changed by hand, from a right one.

## Tighter limits for Ramadan, or for one town
A *limit* tightens the tolerances for some kinds of time, towns and dates. The rows of
sample/limits.csv keep imsak, subuh and maghrib exact everywhere during a fast, and keep every time
exact in Jakarta. The sample has only January, so 8 to 20 January stands in for Ramadan.

    $ cat sample/limits.csv
    time,earlier,later,town,from,to
    imsak,0,0,*,2027-01-08,2027-01-20
    subuh,0,0,*,2027-01-08,2027-01-20
    maghrib,0,0,*,2027-01-08,2027-01-20
    *,0,0,Jakarta,*,*
    $ tmp/prayer-offsets build sample/tables.csv -t sample/tolerances.csv \
        --limits sample/limits.csv --out tmp/limited
    Towns: 6
    Reference tables: 1
    Offset ranges: 83
    Exceptions: 46
    Times changed: 493 of 1480
    Limits: 4
    Limited times changed: 0 of 443
    Period: 2027-01-01 to 2027-01-31
    Missing days: 1
    Towns with missing days: 1

The summary has two more lines. "Limits" is the number of rows that were read, where a repeated row
counts each time and a blank one doesn't count. In "Limited times changed", each time that any row
covers counts once.

compliance.csv shows that each limit was kept. It gives how many approved times the row covers, how
many of those changed, and their largest shift each way. A time counts in every row that covers it,
and a missing day counts nowhere.

    $ cat tmp/limited/compliance.csv
    time,earlier,later,town,from,to,covered,changed,most_earlier,most_later
    imsak,0,0,*,2027-01-08,2027-01-20,78,0,0,0
    subuh,0,0,*,2027-01-08,2027-01-20,78,0,0,0
    maghrib,0,0,*,2027-01-08,2027-01-20,78,0,0,0
    *,0,0,Jakarta,*,*,248,0,0,0

A row covers the approved times of its kind, in its town, from the one date to the other, both
included. A `*` means every kind, every town, no first date or no last date. Each way, a time may
move by the least of its tolerance and of every row that covers it. So a limit never loosens
anything, and rows may overlap, repeat or come in any order.

A limit that would silently do nothing is refused, with its file and line: an unknown kind or town,
a blank cell, malformed minutes or dates, `from` after `to`, a row that covers no approved time
(such as last year's Ramadan), a wrong header or a file with no rows. A row may reach beyond the
tables, or be looser than the tolerance.

## Letting one time follow another
Each kind of time is fitted by itself, so imsak and subuh may be shown 11 minutes apart where the
table has 10. `--follow` names two kinds, and shifts the first by the same minutes as the second, in
every town and on every day. They're then shown exactly as far apart as in that day's table.
In this example, only those two have a tolerance, so the other times need more exceptions.

    $ cat sample/pair.csv
    time,earlier,later
    imsak,0,1
    subuh,0,1
    $ tmp/prayer-offsets build sample/tables.csv -t sample/pair.csv \
        --follow imsak,subuh --out tmp/together
    Towns: 6
    Reference tables: 1
    Offset ranges: 125
    Exceptions: 163
    Times changed: 164 of 1480
    Period: 2027-01-01 to 2027-01-31
    Missing days: 1
    Towns with missing days: 1

**The pair moves only as far as both times may,** by their tolerances and their limits. So give both
the same direction, as sample/pair.csv does. In sample/tolerances.csv, imsak may move only earlier
and subuh only later, so with that file neither moves, and the dataset is larger.

If either has a tolerance, but there's no direction in which both do, a build that succeeds says so
on standard error, and still exits with 0. Only the tolerances decide this, and not the limits.

    $ tmp/prayer-offsets build sample/tables.csv -t sample/tolerances.csv \
        --follow imsak,subuh --out tmp/frozen > /dev/null
    prayer-offsets: warning: imsak and subuh have no tolerance in the same direction, so with --follow neither moves

Any two kinds will do. A kind that the tables don't have is refused with exit code 1. Anything but
two different names, or a second `--follow`, exits with 2. The files and the summary keep their
layout, and count the follower's changes like any others.

## Reading the dataset in an app
In dataset.json, a day is a count from 1970-01-01, and a time is minutes after local midnight.

    {"kinds": ["subuh", "maghrib"],
     "references": [{"town": "Bogor", "days": [[20819, [258, 1093]], [20820, [259, 1093]]]}],
     "towns": [{"name": "Solo", "reference": 0, "spans": [[20819, 20820]],
                "adjustments": [{"offsets": [[20819, -17]], "exceptions": []},
                                {"offsets": [[20819, -15]], "exceptions": [[20820, 1089]]}]}]}

A town has one adjustment for each of the `kinds`. To look up a time:
1. If the day is in none of the town's `spans` (first and last day, inclusive), show nothing, even
   if its reference has that day.
2. If the adjustment's `exceptions` have the day, show that time.
3. Otherwise take the reference's time on that day, and add the last of the `offsets` that starts on
   or before it.

## Fine points
### Rows and names
In every file, a row is one line, which ends in LF or CR LF. A line break inside a row, such as a
lone carriage return, is refused with its file and line, even in quotes.

A town's name is kept exactly as it's written. In the tables, names are compared by their letters,
accents and digits alone, ignoring case and how an accent was typed. So `Pare-Pare` beside
`Parepare` is refused, in one file or two, and so is a name with no letter or digit. These messages
show an invisible character or an odd space by its code, as in `Banda<U+00A0>Aceh`.

Everywhere else, the name of a town or of a kind of time is matched ignoring only case and how an
accent was typed. So a limit or `--town` has to spell `Pare-Pare` with its hyphen.

### The output folder
`--out` names a new or empty folder, which gets all its files or none: four, or five with
`--limits`. An empty one is replaced by a new one, so it has to be your own, and can't be a link or
be named as `.`. The folder that holds it has to exist.

An empty folder keeps its group and its setgid bit, and its files get the group that any file made
in it would. Where `build` can't keep those, as when you aren't in that group, it exits with 2 and
leaves the folder as it was. Name a new folder inside it instead.

### How it chooses
References are real towns' tables, picked by a local search for a small dataset: at most 12, or
`--max-references N`. For each town and kind of time, it then fits the fewest ranges and exceptions,
and among those fits, the one that moves the fewest minutes. Both steps take the limits into
account, and a range may run across a limit's edge.

With `--follow`, the second kind is fitted in that way, and the first then takes the fewest ranges
and exceptions that it needs to follow. An exception is still always the approved time, so a day
when the pair moves may take a range of its own. The choice of references allows for that.

### Time and size
A computed year for 514 towns (12.7 MB of CSV) takes about 2 seconds on four cores. Its dataset is
0.4 MB if each time may move two minutes one way, and 3.5 MB if none may move. Every pair of towns
is compared, so 3,000 towns take about 30 seconds and 650 MB of memory.

With a minute's tolerance that year takes 0.50 MB, or 0.59 MB if imsak, subuh and maghrib are exact
in Ramadan. It's still 0.50 MB with `--follow imsak,subuh`. A pair whose gap keeps changing costs
more, so it's 1.3 MB with `--follow isya,subuh`.

A few limits for each town add little time, but 3,000 rows that each cover every town take 15
seconds. The program is meant for a year's tables, so ten years with thousands of limits may be
slow.

## What's proved and what's tested
Stet's prover checks that a claim holds for every input, while a test tries only some. In short,
it's proved that no time moves further than the publisher allows, that each day's times stay in
order, that no missing day is filled in, and that the account lists every change. It's only tested
that the dataset is small, that bad input is refused, and that the folder is saved safely.
`stet prove` checks the proofs, and `stet test --scripts` runs the tests.

The proofs are about any `build` that succeeds. They relate the text of your files to the text of
the files that it writes, and to the summary's lines below "Times changed".

These things are proved of what it reads:
- Every file that's named is read. Each row goes to its own town and date, with each time under its
  own column's name, and the tables hold nothing else.
- Each tolerance goes to its own kind of time and its own direction. A kind that isn't listed may
  not move, and without `--tolerances`, none may.
- Each row of limits becomes one limit, in order, with its own kind, minutes, town and dates. Each
  covers an approved day.
- The two kinds of `--follow` are the ones that are named before and after its comma.

These are proved of the dataset, by the three steps of the lookup above:
- Every approved time is shown, on its own date, and no further earlier or later than its tolerance
  allows. So a time with zero tolerance is shown exactly.
- No time is shown further earlier or later than any limit that covers it allows.
- With `--follow`, the two times are shown exactly as far apart as they were approved, on every day.
- No two of a day's times swap, and no two different ones become the same minute.
- A town shows nothing on a day that its own table lacks.
- Every exception is the approved time.
- Each reference is one of the approved tables, unchanged, and there are at most `--max-references`.
- No two towns have the same name by the program's comparison. That it compares just letters,
  accents and digits is only tested.
- Towns are in order of name, and offsets in order of date.
- dataset.json holds that same dataset, as Stet's JSON library reads it.

These are proved of the account:
- changes.csv has each time that changed, once, under its own town and with its true values, and it
  has no other row.
- exceptions.csv has just the dataset's exceptions, with their times and reasons, by town and date.
  Every run checks that each exception has a reason, and stops if one has none.
- towns.csv has a row for each town, with its own reference, its largest shifts, and its counts of
  missing days, ranges, exceptions and changes.
- compliance.csv has a row for each limit, in order, which repeats it and gives the true number of
  times that it covers, the number of those that changed, and their largest shifts.
- "Limits" is the number of limits that were read, and that the dataset was built under.
- Both numbers in "Limited times changed" are true. A time that several limits cover counts once.
- The summary's period, its missing days and its towns with missing days are true of the tables.

This is where the proofs stop:
- They rely on Stet's libraries to trim spaces, match names in any case, read dates, and read and
  write CSV and JSON. They end where each file's text is handed over to be saved.
- They don't say that a good input is accepted, that a bad one is refused, or that nothing crashes.
- They don't say that the dataset is small. One that stored every time as an exception would meet
  them all.

The rest is only tested:
- Good inputs are accepted, and bad ones are refused with the right message. The command line,
  the warning for `--follow` and the summary's first five lines are as described here.
- Only a name's letters, accents and digits count. The tests try every letter, number, space,
  punctuation mark, symbol and invisible character in Unicode.
- A file's separator is found, and two lines are never read as one row, whatever ends them and
  wherever a stray quote is.
- dataset.json has the field names and the layout shown above.
- The account's columns have the right names, a town's rows in changes.csv are in order, and `days`
  in towns.csv is true.
- No name in the account can run as a spreadsheet's formula.
- The references are well chosen, and each town gets the fewest ranges and exceptions, as "How it
  chooses" describes, with or without `--limits` and `--follow`.
- An exception is only made where it's needed, and a reference town's own times don't change.
- The order of the limits makes no difference.
- Without `--limits` there's no "Limits" or "Limited times changed", and without `--follow` each
  kind of time is fitted by itself.
- The folder gets all its files or none, and replaces nothing, through kills, power cuts and a
  second run.
- An empty `--out` folder keeps its group and its setgid bit, or else is refused.
- `expand` prints the dataset's times. It checks the layout and each day's order as it runs, since
  the file may have been edited, but it doesn't know the approved times or the tolerances.

test/whole_country.py also checks all 1.5 million times of the year above, and every row of their
account, with a reader of its own. It then checks each time and compliance.csv under 1,545 limits,
and each time with two different pairs for `--follow`. test/readme.py runs this page's examples.
