// These tests run the real main on a simulated machine.
import csv
import file_details
import json
import random
import server/scenarios {
  CommandResult, check_all_or_nothing, check_concurrent, read_file, run_command, write_file,
}
import ./timetable { clock_text, date_text }
import ./worlds { World }

// Solo lacks 3 January, and its last maghrib is well away from the others.
const approved_csv = """
  town,date,subuh,maghrib
  Bogor,2027-01-01,04:18,18:13
  Bogor,2027-01-02,04:19,18:13
  Bogor,2027-01-03,04:19,18:14
  Bogor,2027-01-04,04:20,18:14
  Bogor,2027-01-05,04:20,18:15
  Solo,2027-01-01,04:01,17:58
  Solo,2027-01-02,04:01,17:58
  Solo,2027-01-04,04:03,17:59
  Solo,2027-01-05,04:03,18:09

  """

const tolerances_csv = "time,earlier,later\nsubuh,0,1\nmaghrib,0,1\n"

fn with_tool(scene: fn()) {
  scenarios.run(
    main,
    autostart: false,
    files: [("tables.csv", approved_csv), ("tolerances.csv", tolerances_csv)],
    scene,
  )
}

fn refusal(exit_code: Int, message: Str) -> CommandResult {
  CommandResult { exit_code, stderr: "prayer-offsets: {message}\n" }
}

test "build writes the dataset" with scenarios {
  with_tool(() => {
    expect run_command("build tables.csv -t tolerances.csv -o out").exit_code == 0
    expect read_file("out/dataset.json")
      == `{"kinds":["subuh","maghrib"],"references":[{"town":"Bogor","days":[[20819,[258,1093]],`
        + `[20820,[259,1093]],[20821,[259,1094]],[20822,[260,1094]],[20823,[260,1095]]]}],`
        + `"towns":[{"name":"Bogor","reference":0,"spans":[[20819,20823]],"adjustments":`
        + `[{"offsets":[[20819,0]],"exceptions":[]},{"offsets":[[20819,0]],"exceptions":[]}]},`
        + `{"name":"Solo","reference":0,"spans":[[20819,20820],[20822,20823]],"adjustments":`
        + `[{"offsets":[[20819,-17]],"exceptions":[]},`
        + `{"offsets":[[20819,-15]],"exceptions":[[20823,1089]]}]}]}`
  })
}

test "build accounts for every change" with scenarios {
  with_tool(() => {
    expect run_command("build tables.csv -t tolerances.csv -o out").stdout.lines() == [
      "Towns: 2",
      "Reference tables: 1",
      "Offset ranges: 4",
      "Exceptions: 1",
      "Times changed: 1 of 18",
      "Period: 2027-01-01 to 2027-01-05",
      "Missing days: 1",
      "Towns with missing days: 1",
    ]
    expect read_file("out/changes.csv")
      == "town,date,time,approved,shown,minutes,direction\nSolo,2027-01-02,subuh,04:01,04:02,1,later\n"
    expect read_file("out/exceptions.csv")
      == "town,date,time,shown,reason\nSolo,2027-01-05,maghrib,18:09,the offset is 9 min too early\n"
    expect read_file("out/towns.csv")
      == "town,reference,days,missing_days,ranges,exceptions,changed,most_earlier,most_later\n"
        + "Bogor,Bogor,5,0,2,0,0,0,0\nSolo,Bogor,4,1,2,1,1,0,1\n"
  })
}

test "similar names are different towns, and a period of one day gives both dates" with scenarios {
  var source = "town,date,subuh,maghrib\n"
  for at, town in ["Kab. Bandung", "Kota Bandung", "Ende", "Énde", "Zona 1", "Zona 2"] {
    source.add("{town},2027-01-01,04:{15 + at},18:{12 + at}\n")
  }

  with_tool(() => {
    write_file("similar.csv", source)
    expect run_command("build similar.csv -o out --max-references 1") == CommandResult {
      stdout: "Towns: 6\nReference tables: 1\nOffset ranges: 12\nExceptions: 0\n"
        + "Times changed: 0 of 12\nPeriod: 2027-01-01 to 2027-01-01\n"
        + "Missing days: 0\nTowns with missing days: 0\n",
    }
  })
}

// Pare-Pare has a gap, and the file is cut off after Solo's second day.
const leap_csv = """
  town,date,subuh,maghrib
  Bogor,2028-02-27,04:41,18:16
  Bogor,2028-02-28,04:41,18:15
  Bogor,2028-02-29,04:42,18:15
  Bogor,2028-03-01,04:42,18:14
  Pare-Pare,2028-02-27,04:53,18:24
  Pare-Pare,2028-02-29,04:54,18:23
  Pare-Pare,2028-03-01,04:54,18:22
  Solo,2028-02-27,04:25,18:01
  Solo,2028-02-28,04:25,18:00

  """

test "missing days are announced, and still allowed" with scenarios {
  with_tool(() => {
    write_file("leap.csv", leap_csv)
    expect run_command("build leap.csv -o out --max-references 1") == CommandResult {
      stdout: "Towns: 3\nReference tables: 1\nOffset ranges: 6\nExceptions: 0\n"
        + "Times changed: 0 of 18\nPeriod: 2028-02-27 to 2028-03-01\n"
        + "Missing days: 3\nTowns with missing days: 2\n",
    }

    expect run_command("expand out/dataset.json --town pare-pare")
      == CommandResult { stdout: "town,date,subuh,maghrib\n{leap_csv.lines()[5..8].join("\n")}\n" }
  })
}

test "the period may run from the first date there is to the last" with scenarios {
  with_tool(() => {
    write_file("far.csv", "town,date,subuh\nBogor,9999-12-31,04:18\nSolo,0000-01-01,04:01\n")
    expect run_command("build far.csv -o out").stdout.lines()[5..]
      == ["Period: 0000-01-01 to 9999-12-31", "Missing days: 7304848", "Towns with missing days: 2"]
  })
}

// Makes 20 days for 14 towns whose times each drift at their own pace, so no town suits another.
fn unrelated_towns_csv() -> Text {
  var text = "town,date,subuh,isya\n"
  for town in 0..14 {
    for day in 0..20 {
      (subuh, isya) = (clock_text(240 + town * day), clock_text(1100 + town * day))
      text.add("Town {town},{date_text(day)},{subuh},{isya}\n")
    }
  }

  text
}

test "there are at most --max-references reference tables, or else 12" with scenarios {
  (option, limit) = each(("--max-references 1", 1), ("--max-references 13", 13), ("", 12))
  with_tool(() => {
    write_file("unrelated.csv", unrelated_towns_csv())
    expect run_command("build unrelated.csv -o out {option}").exit_code == 0
    saved = json.decode<Dataset>(read_file("out/dataset.json") else panic("it was built"))
    expect saved.references.size == limit
  })
}

test "with no tolerances, expand gives back the approved file" with scenarios {
  with_tool(() => {
    expect run_command("build tables.csv -o out").exit_code == 0
    expect run_command("expand out/dataset.json") == CommandResult { stdout: approved_csv }
    expect run_command("expand out/dataset.json --town Solo").stdout.lines().size == 5
    expect run_command("expand out/dataset.json --town Medan")
      == refusal(1, "out/dataset.json has no town named Medan")
    expect run_command("expand tables.csv").stderr.contains("tables.csv is damaged")
  })
}

// Writes the world's rows, shuffled, to two files with different separators, and its tolerances in
// another order than the tables' columns.
fn write_world(world: World, seed: u8) {
  Approved { kinds, tables: timetables } = world.approved()
  var rows = List<Text>(), stated = List<Text>(), rng = random.new(u64(seed))
  for table in timetables {
    for day, times in table.days {
      rows.push("{table.town},{date_text(day)},{times.map(time => clock_text(time)).join(",")}\n")
    }
  }

  for kind, (earlier, later) in world.minutes { stated.push("{kinds[kind]},{earlier},{later}\n") }

  rng.shuffle(edit rows)
  rng.shuffle(edit stated)
  header = "town,date,{kinds.join(",")}\n"
  write_file("first.csv", header + rows[..rows.size / 2].join(""))
  write_file("second.csv", (header + rows[rows.size / 2..].join("")).replace(",", ";"))
  write_file("tolerances.csv", "time,earlier,later\n" + stated.join(""))
}

test "from any files, what's shown keeps the rules, and each change is listed" (
  world: World,
  seed: u8,
) with scenarios {
  approved = world.approved()
  if approved.tables.sum(table => table.days.size) < 2 { return }  // Each file needs a row.

  with_tool(() => {
    write_world(world, seed)
    option = if world.follow() is some(pair) {
      "--follow {approved.kinds[pair.follower]},{approved.kinds[pair.leader]}"
    } else {
      ""
    }

    expect run_command("build first.csv second.csv -t tolerances.csv -o out {option}").exit_code
      == 0
    shown = csv.rows(run_command("expand out/dataset.json").stdout, ',')

    var line = 1, changes = List<Text>()
    for table in approved.tables {
      for day, times in table.days {
        expect shown[line][0] == table.town and shown[line][1] == date_text(day)
        expect shown[line][2..].is_sorted()
        var shifts = List<Int>()
        for kind, was in times {
          cell = shown[line][2 + kind]
          shift = (timetable.parse_minute(cell) else panic("not a time")) - was
          expect -world.minutes[kind].0 <= shift <= world.minutes[kind].1
          shifts.push(shift)
          if shift == 0 { continue }
          place = "{table.town},{date_text(day)},{approved.kinds[kind]}"
          direction = if shift < 0 { "earlier" } else { "later" }
          changes.push("{place},{clock_text(was)},{cell},{shift.abs()},{direction}")
        }

        if world.follow() is some(pair) { expect shifts[pair.follower] == shifts[pair.leader] }
        line += 1
      }
    }

    expect shown.size == line
    expect (read_file("out/changes.csv") else "").lines()[1..].join("\n") == changes.join("\n")
  })
}

test "from any files, the summary counts the days that have no row, as towns.csv does" (
  world: World,
  seed: u8,
) with scenarios {
  timetables = world.approved().tables
  days = timetables.flat_map(table => table.days.keys()).sorted()
  [first, .., last] = days else return  // Each file needs a row.

  var missing = List.filled(timetables.size, 0)
  for day in first..=last {
    for at, table in timetables { missing[at] += Int(not table.days.has(day)) }
  }

  with_tool(() => {
    write_world(world, seed)
    expect run_command("build first.csv second.csv -o out").stdout.lines()[5..] == [
      "Period: 1970-01-0{first + 1} to 1970-01-0{last + 1}",
      "Missing days: {missing.sum()}",
      "Towns with missing days: {missing.count(count => count > 0)}",
    ]
    expect csv.rows(read_file("out/towns.csv") else "", ',')[1..].map(row => row[3])
      == missing.map(count => "{count}")
  })
}

test "an odd name is kept as it is, and only guarded in the account" with scenarios {
  source = "town,date,subuh\n=Bau-Bau,2027-01-01,04:30\n\"Solo, \"\"Kota\"\"\",2027-01-01,04:01\n"
  with_tool(() => {
    write_file("odd.csv", source)
    expect run_command("build odd.csv -o out").exit_code == 0
    expect run_command("expand out/dataset.json") == CommandResult { stdout: source }
    expect csv.rows(read_file("out/towns.csv") else "", ',').map(row => row[..2].join("|"))
      == ["town|reference", "'=Bau-Bau|'=Bau-Bau", "Solo, \"Kota\"|'=Bau-Bau"]
  })
}

test "expand prints nothing if a later town is damaged, unless it's left out" with scenarios {
  with_tool(() => {
    expect run_command("build tables.csv -o out").exit_code == 0
    saved = read_file("out/dataset.json") else ""
    write_file("bad.json", saved.replace(`"Solo","reference":0`, `"Solo","reference":7`))
    expect run_command("expand bad.json")
      == refusal(1, "bad.json is damaged: Solo has no reference")
    expect run_command("expand bad.json --town bogor").stdout.lines() == approved_csv.lines()[..6]
  })
}

test "an older dataset with names that only look alike still opens, as two towns" with scenarios {
  with_tool(() => {
    expect run_command("build tables.csv -o out").exit_code == 0
    write_file("old.json", (read_file("out/dataset.json") else "").replace("Solo", "Bo-gor"))
    expect run_command("expand old.json").stdout == approved_csv.replace("Solo", "Bo-gor")
    expect run_command("expand old.json --town bogor").stdout.lines() == approved_csv.lines()[..6]
    expect run_command("expand old.json --town Bog-or").exit_code == 1
  })
}

test "a mistake is reported with its file and line, and nothing is written" with scenarios {
  with_tool(() => {
    write_file("more.csv", "town,date,subuh,maghrib\nSolo,2027-01-01,04:01,17:58\n")
    expect run_command("build tables.csv more.csv -o out")
      == refusal(1, "more.csv:2: Solo already has a row for 2027-01-01")
    expect run_command("build tables.csv -t more.csv -o out")
      == refusal(1, "more.csv:1: the header must be time, earlier, later")
    expect run_command("build absent.csv -o out")
      == refusal(2, "absent.csv: no such file or folder")
    expect run_command("build tables.csv -o out --max-references 0").exit_code == 2
    expect read_file("out/dataset.json") is none
  })
}

test "a town that's spelled two ways is refused, and doesn't become two towns" with scenarios {
  (first, second, complaint) = each(
    ("Banda Aceh", "Banda  Aceh", `"Banda  Aceh" was spelled "Banda Aceh" earlier`),
    ("Banda Aceh", "Banda\u{a0}Aceh", `"Banda<U+00A0>Aceh" was spelled "Banda Aceh" earlier`),
    ("So\u{200b}lo", "Solo", `"Solo" was spelled "So<U+200B>lo" earlier`),
    ("Ma'rang", "Ma’rang", `"Ma’rang" was spelled "Ma'rang" earlier`),
    ("Pare-Pare", "Parepare", `"Parepare" was spelled "Pare-Pare" earlier`),
  )

  start = "town,date,subuh\n{first},2027-01-01,05:24\nBogor,2027-01-01,04:18\n"
  with_tool(() => {
    write_file("both.csv", start + "{second},2027-01-02,05:25\n{first},2027-01-03,05:25\n")
    expect run_command("build both.csv -o out") == refusal(1, "both.csv:4: {complaint}")

    write_file("one.csv", start)
    write_file("other.csv", "town,date,subuh\n{second},2027-02-01,05:35\n")
    expect run_command("build one.csv other.csv -o out") == refusal(1, "other.csv:2: {complaint}")
    expect read_file("out/dataset.json") is none
  })
}

test "a ditto mark in quotes doesn't become a town" with scenarios {
  with_tool(() => {
    write_file("ditto.csv", "town,date,subuh\nSolo,2027-01-01,03:58\n\"\"\"\",2027-01-02,03:59\n")
    expect run_command("build ditto.csv -o out")
      == refusal(1, `ditto.csv:3: the town """ has no letter or digit`)
    expect read_file("out/dataset.json") is none
  })
}

test "a carriage return in quotes is refused in any file, and nothing is written" with scenarios {
  start = "town,date,imsak,subuh\n"
  ditto_rows = "\",2027-01-02,04:01,04:11\r\",2027-01-03,04:02,04:12\n"
  (given_as, text, line) = each(
    ("", "{start}Solo,2027-01-01,04:00,04:10\n{ditto_rows}", 3),
    ("", "{start}\"Banda\rAceh\",2027-01-01,05:17,05:27\n", 2),
    ("", "town,date,\"subuh\r\"\nSolo,2027-01-01,04:10\n", 1),
    ("tables.csv -t", "time,earlier,later\nsubuh,0,1\n\"maghrib\r\",1,0\n", 3),
    ("tables.csv --limits", "{limits_header}subuh,0,0,\"Solo\r\",*,*\n", 2),
  )

  with_tool(() => {
    write_file("bad.csv", text)
    expect run_command("build {given_as} bad.csv -o out")
      == refusal(1, "bad.csv:{line}: a cell has the line break \"<U+000D>\" in it")
    expect read_file("out/dataset.json") is none
  })
}

test "an option that's given twice is refused, and not ignored" with scenarios {
  (command, option) = each(
    ("build tables.csv -t strict.csv -t tolerances.csv -o out", "--tolerances"),
    ("build tables.csv --limits first.csv --limits second.csv -o out", "--limits"),
    ("build tables.csv --follow subuh,maghrib --follow subuh,maghrib -o out", "--follow"),
    ("build tables.csv -o first -o out", "--out"),
    ("build tables.csv -o out --max-references 1 --max-references 2", "--max-references"),
    ("expand built/dataset.json --town Bogor --town Solo", "--town"),
  )

  with_tool(() => {
    write_file("strict.csv", "time,earlier,later\nsubuh,0,0\n")
    expect run_command("build tables.csv -o built").exit_code == 0
    expect run_command(command) == refusal(2, "{option} was given twice (see --help)")
    expect read_file("out/dataset.json") is none
  })
}

test "nothing that exists is replaced" with scenarios {
  with_tool(() => {
    expect run_command("build tables.csv -o out").exit_code == 0
    first = read_file("out/dataset.json")
    expect run_command("build tables.csv -t tolerances.csv -o out")
      == refusal(2, "can't create out: it already exists")
    expect read_file("out/dataset.json") == first

    expect run_command("build tables.csv -o tables.csv").exit_code == 2
    expect read_file("tables.csv") == approved_csv
  })
}

test "a folder that exists is used only if it's empty" with scenarios {
  with_tool(() => {
    write_file("mine/notes.txt", "keep this")
    expect run_command("build tables.csv -o mine")
      == refusal(2, "can't create mine: it already exists")
    expect read_file("mine/notes.txt") == "keep this" and read_file("mine/dataset.json") is none

    scenarios.main_host().edit_disk(disk => { _ = disk.files.swap_remove("mine/notes.txt") })
    expect run_command("build tables.csv -o mine").exit_code == 0
    expect read_file("mine/towns.csv") is not none
  })
}

fn make_folder(path: Path, mode: Int, group: Int, user: Int? = none) {
  scenarios.main_host().run_function(() => {
    {
      file_details.make_folder(path, 0o700)
      file_details.chown(path, user, group)
      file_details.chmod(path, mode)
      io.sync(path)
    } catch e {
      panic("{e}")
    }
  })
}

fn mode_and_group(path: Path) -> (Int, Int)? {
  scenarios.main_host().run_function(() => {
    found = file_details.metadata(path, follow: false) catch e { panic("{e}") }
    found.map(each => (each.mode, each.group))
  })
}

test "an empty folder keeps its group, and its files get the group that any file there would"
    with scenarios {
  (parent_mode, parent_group) = (each(0o755, 0o2755), each(0, 50))
  (mode, group) = (each(0o700, 0o750, 0o2750), each(0, 50, 60))
  with_tool(() => {
    make_folder("all", parent_mode, parent_group)
    make_folder("all/out", mode, group)
    write_file("limits.csv", limits_header + "*,0,0,*,*,*\n")
    expect run_command("build tables.csv --limits limits.csv -o all/out").exit_code == 0
    expect mode_and_group("all/out") == (mode, group)
    for name in ["dataset.json", "changes.csv", "exceptions.csv", "towns.csv", "compliance.csv"] {
      expect mode_and_group("all/out/{name}") == (0o644, if mode == 0o2750 { group } else { 0 })
    }
  })
}

fn group_refusal(out: Str) -> CommandResult {
  reason = "its group and setgid bit can't be kept, so name a new folder inside it"
  refusal(2, "can't create {out}: {reason}")
}

test "a folder whose group isn't mine is refused and left as it was, whoever owns it"
    with scenarios {
  (mode, owner) = (each(0o770, 0o2770), each(1000, 2000))
  with_tool(() => {
    make_folder("out", mode, 50, owner)
    scenarios.main_host().edit_disk(disk => { disk.user = 1000 })
    expect run_command("build tables.csv -o out") == group_refusal("out")
    expect mode_and_group("out") == (mode, 50) and read_file("out/dataset.json") is none

    // test/shared_folder.sh checks this one's group, since this disk passes on no setgid bit.
    expect run_command("build tables.csv -o out/new").exit_code == 0
    expect run_command("build tables.csv -o out")
      == refusal(2, "can't create out: it already exists")
  })
}

test "with the longest name, an ordinary folder works, and a group's is refused" with scenarios {
  name = "a".repeat(255)
  with_tool(() => {
    make_folder("./{name}", 0o750, 0)
    expect run_command("build tables.csv -o {name}").exit_code == 0

    make_folder("./{name}/{name}", 0o2750, 50)
    expect run_command("build tables.csv -o {name}/{name}") == group_refusal("{name}/{name}")
  })
}

test "what a killed build left behind, even if it's been opened up, can't cost a folder its group"
    with scenarios {
  with_tool(() => {
    make_folder("out", 0o2750, 50)
    make_folder(".partial-tree-of-out", each(0o700, 0o755), 0)
    if each(false, true) {
      make_folder(".partial-tree-of-out/.partial-tree-1", 0o755, 0)
    }

    if each(false, true) { write_file(".partial-tree-of-out/.partial-tree-lock", "") }

    expect run_command("build tables.csv -o out").exit_code == 0
    expect mode_and_group("out") == (0o2750, 50)
    expect mode_and_group("out/dataset.json") == (0o644, 50)
  })
}

test "whatever fails, a group's folder is whole or empty, and keeps its group" with scenarios {
  with_tool(() => {
    make_folder("out", 0o2750, 50)
    check_all_or_nothing("build tables.csv -o out")
    expect mode_and_group("out") == (0o2750, 50)
    expect mode_and_group("out/dataset.json") is none | some((0o644, 50))
  })
}

test "whatever fails, the folder is whole or absent" with scenarios {
  with_tool(() => check_all_or_nothing("build tables.csv -t tolerances.csv -o out"))
}

test "two builds into one folder don't mix their files" with scenarios {
  with_tool(() => {
    check_concurrent("build tables.csv -t tolerances.csv -o out", "build tables.csv -o out", busy: [
      "busy",
    ])
  })
}

// Ramadan starts on 8 February, and Solo lacks the 4th.
const february_csv = """
  town,date,subuh,maghrib
  Bogor,2027-02-04,04:36,18:21
  Bogor,2027-02-05,04:36,18:21
  Bogor,2027-02-06,04:37,18:21
  Bogor,2027-02-07,04:37,18:20
  Bogor,2027-02-08,04:37,18:20
  Bogor,2027-02-09,04:38,18:20
  Bogor,2027-02-10,04:38,18:20
  Bogor,2027-02-11,04:38,18:19
  Bogor,2027-02-12,04:39,18:19
  Depok,2027-02-04,04:37,18:20
  Depok,2027-02-05,04:37,18:20
  Depok,2027-02-06,04:38,18:20
  Depok,2027-02-07,04:38,18:19
  Depok,2027-02-08,04:38,18:19
  Depok,2027-02-09,04:39,18:19
  Depok,2027-02-10,04:39,18:19
  Depok,2027-02-11,04:39,18:18
  Depok,2027-02-12,04:40,18:18
  Solo,2027-02-05,04:19,18:06
  Solo,2027-02-06,04:19,18:05
  Solo,2027-02-07,04:20,18:04
  Solo,2027-02-08,04:20,18:04
  Solo,2027-02-09,04:20,18:05
  Solo,2027-02-10,04:21,18:05
  Solo,2027-02-11,04:21,18:04
  Solo,2027-02-12,04:22,18:04

  """

const limits_header = "time,earlier,later,town,from,to\n"
const ramadan_row = "maghrib,0,0,*,2027-02-08,2027-03-09\n"
const solo_rows = "*,3,3,Solo,*,*\nSubuh,0,1,solo,*,2027-02-09\nsubuh,1,0,Solo,2027-02-09,*\n"
const looser_csv = "time,earlier,later\nsubuh,1,1\nmaghrib,0,1\n"

fn build_february(limit_rows: Str, tolerances: Str = tolerances_csv) -> CommandResult {
  write_file("february.csv", february_csv)
  write_file("tolerances.csv", tolerances)
  write_file("limits.csv", limits_header + limit_rows)
  run_command("build february.csv -t tolerances.csv --limits limits.csv -o out --max-references 1")
}

fn february_summary(limit_count: Int, limited: Str) -> CommandResult {
  CommandResult {
    stdout: "Towns: 3\nReference tables: 1\nOffset ranges: 6\nExceptions: 1\n"
      + "Times changed: 4 of 52\nLimits: {limit_count}\nLimited times changed: {limited}\n"
      + "Period: 2027-02-04 to 2027-02-12\nMissing days: 1\nTowns with missing days: 1\n",
  }
}

test "a limit keeps Ramadan's maghribs exact, and the other times may still move" with scenarios {
  with_tool(() => {
    expect build_february(ramadan_row) == february_summary(1, "0 of 15")
    expect run_command("expand out/dataset.json --town Solo").stdout == """
      town,date,subuh,maghrib
      Solo,2027-02-05,04:19,18:06
      Solo,2027-02-06,04:20,18:06
      Solo,2027-02-07,04:20,18:05
      Solo,2027-02-08,04:20,18:04
      Solo,2027-02-09,04:21,18:05
      Solo,2027-02-10,04:21,18:05
      Solo,2027-02-11,04:21,18:04
      Solo,2027-02-12,04:22,18:04

      """
  })
}

test "where limits overlap, the least holds in each direction" with scenarios {
  with_tool(() => {
    expect build_february(solo_rows, looser_csv) == february_summary(3, "4 of 16")
    expect run_command("expand out/dataset.json --town Solo").stdout == """
      town,date,subuh,maghrib
      Solo,2027-02-05,04:19,18:06
      Solo,2027-02-06,04:20,18:06
      Solo,2027-02-07,04:20,18:05
      Solo,2027-02-08,04:20,18:05
      Solo,2027-02-09,04:20,18:05
      Solo,2027-02-10,04:21,18:05
      Solo,2027-02-11,04:21,18:04
      Solo,2027-02-12,04:22,18:04

      """
  })
}

test "the summary counts a repeated limit each time, and no blank row" with scenarios {
  with_tool(() => {
    write_file(
      "tables.csv",
      "town,date,imsak,subuh\r\n\"Banda Aceh\",2027-01-01,05:17,\"05:27\"\r\n"
        + "\"Banda Aceh\",2027-01-02,05:18,\"05:28\"\r\n",
    )
    write_file(
      "limits.csv",
      "time,earlier,later,town,from,to\r\nimsak,0,0,\"Banda Aceh\",*,\"*\"\r\n\r\n"
        + "subuh,0,0,*,2027-01-02,*\r\n,,,,,\r\nsubuh,0,0,*,2027-01-02,*\r\n",
    )
    expect run_command("build tables.csv --limits limits.csv -o out") == CommandResult {
      stdout: "Towns: 1\nReference tables: 1\nOffset ranges: 2\nExceptions: 0\n"
        + "Times changed: 0 of 4\nLimits: 3\nLimited times changed: 0 of 3\n"
        + "Period: 2027-01-01 to 2027-01-02\nMissing days: 0\nTowns with missing days: 0\n",
    }
  })
}

test "without tolerances, a limit lets nothing move" with scenarios {
  with_tool(() => {
    write_file("limits.csv", limits_header + "*,1,1,*,*,*\n")
    expect run_command("build tables.csv --limits limits.csv -o out").exit_code == 0
    expect run_command("expand out/dataset.json") == CommandResult { stdout: approved_csv }
  })
}

test "a limit that would do nothing is refused, and nothing is written" with scenarios {
  (rows, complaint) = each(
    (
      "subuh,0,0,*,2027-02-08,2027-03-09\nmaghrib,0,0,*,2026-02-19,2026-03-20\n",
      "3: this row covers no approved time",
    ),
    (
      "*,0,0,Bogor,2027-02-04,2027-02-04\n*,0,0,Solo,2027-02-04,2027-02-04\n",
      "3: this row covers no approved time",
    ),
    ("maghrib,0,0,Sollo,*,*\n", `2: "Sollo" isn't one of the tables' towns`),
    (
      "subuh,0,0,Solo,2027-02-08,2027-03-09\nmaghrib,0,0,,2027-02-08,2027-03-09\n",
      `3: the "town" cell is blank`,
    ),
    ("", "1: there are no rows below the header"),
  )

  with_tool(() => {
    expect build_february(rows) == refusal(1, "limits.csv:{complaint}")
    expect read_file("out/dataset.json") is none
    expect run_command("build tables.csv --limits absent.csv -o out")
      == refusal(2, "absent.csv: no such file or folder")
  })
}

const compliance_header =
  "time,earlier,later,town,from,to,covered,changed,most_earlier,most_later\n"

test "compliance.csv repeats each limit, spelled as in the dataset, with its counts"
    with scenarios {
  with_tool(() => {
    expect build_february(solo_rows + ramadan_row + ramadan_row, looser_csv).exit_code == 0
    expect read_file("out/compliance.csv")
      == compliance_header
        + "*,3,3,Solo,*,*,16,3,0,1\n"
        + "subuh,0,1,Solo,*,2027-02-09,5,1,0,1\n"
        + "subuh,1,0,Solo,2027-02-09,*,4,0,0,0\n"
        + "maghrib,0,0,*,2027-02-08,2027-03-09,15,0,0,0\n".repeat(2)
  })
}

test "without limits, there's no compliance.csv" with scenarios {
  with_tool(() => {
    expect run_command("build tables.csv -t tolerances.csv -o out").exit_code == 0
    expect read_file("out/compliance.csv") is none
  })
}

test "whatever fails, compliance.csv is written with the other files or not at all" with scenarios {
  with_tool(() => {
    write_file("limits.csv", limits_header + "subuh,0,0,Solo,*,*\n")
    check_all_or_nothing("build tables.csv -t tolerances.csv --limits limits.csv -o out")
  })
}

// Imsak is always ten minutes before subuh.
const imsak_csv = """
  town,date,imsak,subuh,maghrib
  Bogor,2027-02-04,04:26,04:36,18:21
  Bogor,2027-02-05,04:26,04:36,18:21
  Bogor,2027-02-06,04:27,04:37,18:21
  Bogor,2027-02-07,04:27,04:37,18:20
  Bogor,2027-02-08,04:27,04:37,18:20
  Bogor,2027-02-09,04:28,04:38,18:20
  Bogor,2027-02-10,04:28,04:38,18:20
  Bogor,2027-02-11,04:28,04:38,18:19
  Bogor,2027-02-12,04:29,04:39,18:19
  Depok,2027-02-04,04:27,04:37,18:20
  Depok,2027-02-05,04:27,04:37,18:20
  Depok,2027-02-06,04:28,04:38,18:20
  Depok,2027-02-07,04:28,04:38,18:19
  Depok,2027-02-08,04:28,04:38,18:19
  Depok,2027-02-09,04:29,04:39,18:19
  Depok,2027-02-10,04:29,04:39,18:19
  Depok,2027-02-11,04:29,04:39,18:18
  Depok,2027-02-12,04:30,04:40,18:18
  Solo,2027-02-05,04:09,04:19,18:06
  Solo,2027-02-06,04:09,04:19,18:06
  Solo,2027-02-07,04:10,04:20,18:05
  Solo,2027-02-08,04:09,04:19,18:05
  Solo,2027-02-09,04:10,04:20,18:05
  Solo,2027-02-10,04:11,04:21,18:05
  Solo,2027-02-11,04:10,04:20,18:04
  Solo,2027-02-12,04:11,04:21,18:04

  """

fn build_imsak(options: Str, source: Str = imsak_csv) -> CommandResult {
  write_file("imsak.csv", source)
  write_file("tolerances.csv", "time,earlier,later\nimsak,2,2\nsubuh,0,1\n")
  run_command("build imsak.csv -t tolerances.csv {options} -o out --max-references 1")
}

fn imsak_summary(counts: Str) -> CommandResult {
  CommandResult {
    stdout: "Towns: 3\nReference tables: 1\nOffset ranges: 9\n{counts}\n"
      + "Period: 2027-02-04 to 2027-02-12\nMissing days: 1\nTowns with missing days: 1\n",
  }
}

test "imsak follows subuh, and its changes are counted like any others" with scenarios {
  with_tool(() => {
    expect build_imsak("--follow imsak,subuh")
      == imsak_summary("Exceptions: 0\nTimes changed: 10 of 78")
    expect run_command("expand out/dataset.json --town Solo").stdout == """
      town,date,imsak,subuh,maghrib
      Solo,2027-02-05,04:09,04:19,18:06
      Solo,2027-02-06,04:10,04:20,18:06
      Solo,2027-02-07,04:10,04:20,18:05
      Solo,2027-02-08,04:10,04:20,18:05
      Solo,2027-02-09,04:11,04:21,18:05
      Solo,2027-02-10,04:11,04:21,18:05
      Solo,2027-02-11,04:11,04:21,18:04
      Solo,2027-02-12,04:12,04:22,18:04

      """
  })
}

test "without --follow, imsak and subuh are fitted separately" with scenarios {
  with_tool(() => {
    expect build_imsak("") == imsak_summary("Exceptions: 0\nTimes changed: 8 of 78")
    expect run_command("expand out/dataset.json --town Solo").stdout == """
      town,date,imsak,subuh,maghrib
      Solo,2027-02-05,04:08,04:19,18:06
      Solo,2027-02-06,04:09,04:20,18:06
      Solo,2027-02-07,04:09,04:20,18:05
      Solo,2027-02-08,04:09,04:20,18:05
      Solo,2027-02-09,04:10,04:21,18:05
      Solo,2027-02-10,04:10,04:21,18:05
      Solo,2027-02-11,04:10,04:21,18:04
      Solo,2027-02-12,04:11,04:22,18:04

      """
  })
}

test "it's the first time that follows the second" with scenarios {
  // Solo's subuh saves an entry by moving on the 1st, but its imsak has no reason to move.
  source = "town,date,imsak,subuh\n"
    + "Bogor,2027-01-01,04:20,04:30\nBogor,2027-01-02,04:20,04:30\n"
    + "Solo,2027-01-01,04:00,04:10\nSolo,2027-01-02,04:00,04:11\n"
  (names, first_day) = each(("imsak,subuh", "04:01,04:11"), ("subuh,imsak", "04:00,04:10"))
  with_tool(() => {
    expect build_imsak("--follow {names}", source).exit_code == 0
    expect run_command("expand out/dataset.json --town Solo").stdout
      == "town,date,imsak,subuh\nSolo,2027-01-01,{first_day}\nSolo,2027-01-02,04:00,04:11\n"
  })
}

test "each day keeps its own gap, within the limits, and names match in any case" with scenarios {
  source = imsak_csv
    .replace("Solo,2027-02-07,04:10", "Solo,2027-02-07,04:09")
    .replace("Solo,2027-02-08,04:09,04:19", "Solo,2027-02-08,04:10,04:20")
    .replace("Solo,2027-02-12,04:11,04:21", "Solo,2027-02-12,04:12,04:22")
  with_tool(() => {
    write_file("limits.csv", limits_header + "*,0,0,Solo,2027-02-11,2027-02-11\n")
    expect build_imsak("--limits limits.csv --follow Imsak,SUBUH", source) == imsak_summary(
      "Exceptions: 3\nTimes changed: 4 of 78\nLimits: 1\nLimited times changed: 0 of 3"
    )
    expect run_command("expand out/dataset.json --town Solo").stdout == """
      town,date,imsak,subuh,maghrib
      Solo,2027-02-05,04:09,04:19,18:06
      Solo,2027-02-06,04:10,04:20,18:06
      Solo,2027-02-07,04:09,04:20,18:05
      Solo,2027-02-08,04:10,04:20,18:05
      Solo,2027-02-09,04:11,04:21,18:05
      Solo,2027-02-10,04:11,04:21,18:05
      Solo,2027-02-11,04:10,04:20,18:04
      Solo,2027-02-12,04:12,04:22,18:04

      """
  })
}

fn frozen_warning(first: Str, second: Str) -> Text {
  "prayer-offsets: warning: {first} and {second} have no tolerance in the same direction, "
    + "so with --follow neither moves\n"
}

// Solo's times rise a day after the others', so either would save an exception by moving.
const lagging_csv = """
  town,date,imsak,subuh
  Bogor,2027-02-04,04:26,04:36
  Bogor,2027-02-05,04:26,04:36
  Bogor,2027-02-06,04:27,04:37
  Bogor,2027-02-07,04:27,04:37
  Bogor,2027-02-08,04:27,04:37
  Depok,2027-02-04,04:27,04:37
  Depok,2027-02-05,04:27,04:37
  Depok,2027-02-06,04:28,04:38
  Depok,2027-02-07,04:28,04:38
  Depok,2027-02-08,04:28,04:38
  Solo,2027-02-04,04:09,04:19
  Solo,2027-02-05,04:09,04:19
  Solo,2027-02-06,04:09,04:19
  Solo,2027-02-07,04:10,04:20
  Solo,2027-02-08,04:10,04:20

  """

test "a pair that can't use its tolerance is built exactly, with a warning" with scenarios {
  (rows, names, warning) = each(
    ("imsak,1,0\nsubuh,0,1\n", "imsak,subuh", frozen_warning("imsak", "subuh")),
    ("subuh,1,1\n", "Subuh,IMSAK", frozen_warning("subuh", "imsak")),
  )

  command = "build tables.csv -t tolerances.csv --follow {names} -o out --max-references 1"
  with_tool(() => {
    write_file("tables.csv", lagging_csv)
    write_file("tolerances.csv", "time,earlier,later\n{rows}")
    expect run_command(command) == CommandResult {
      stdout: "Towns: 3\nReference tables: 1\nOffset ranges: 6\nExceptions: 2\n"
        + "Times changed: 0 of 30\nPeriod: 2027-02-04 to 2027-02-08\n"
        + "Missing days: 0\nTowns with missing days: 0\n",
      stderr: warning,
    }

    expect run_command("expand out/dataset.json") == CommandResult { stdout: lagging_csv }

    // A build that fails has no warning.
    expect run_command(command) == refusal(2, "can't create out: it already exists")
  })
}

test "there's a warning just if one of a pair could move alone, but no shift suits both"
    with scenarios {
  imsak = (each(0, 1), each(0, 2))
  subuh = (each(0, 2), each(0, 1))
  rows = "imsak,{imsak.0},{imsak.1}\nsubuh,{subuh.0},{subuh.1}\nmaghrib,1,1\n"
  takers = [-2, -1, 1, 2].map(shift => {
    [imsak, subuh].count(((earlier, later)) => -earlier <= shift <= later)
  })

  warning = if takers.max() == 1 { frozen_warning("imsak", "subuh") } else { "" }
  (options, expected) = each(
    ("--follow imsak,subuh", warning),
    ("--follow imsak,subuh --limits exact.csv", warning),
    ("", ""),
  )

  with_tool(() => {
    write_file("tables.csv", imsak_csv)
    write_file("tolerances.csv", "time,earlier,later\n{rows}")
    write_file("exact.csv", limits_header + "*,0,0,*,*,*\n")
    ran = run_command("build tables.csv -t tolerances.csv {options} -o out")
    expect ran.exit_code == 0 and ran.stderr == expected
  })
}

test "a time that the tables lack can't follow or lead, and nothing is written" with scenarios {
  names = each("imsak,shubuh", "shubuh,imsak")
  with_tool(() => {
    expect build_imsak("--follow {names}")
      == refusal(1, `--follow: "shubuh" isn't one of the tables' times: imsak, subuh, maghrib`)
    expect read_file("out/dataset.json") is none
  })
}

test "anything but two different names is a wrong option, and nothing is written" with scenarios {
  names = each(
    "",
    "imsak",
    "imsak,",
    ",subuh",
    "imsak,\u{a0}",
    "subuh,Subuh",
    "fajr,fajr",
    "imsak,subuh,",
    "imsak,subuh,maghrib",
  )
  with_tool(() => {
    expect build_imsak("--follow={names}")
      == refusal(2, "--follow: must name two different times, such as imsak,subuh (see --help)")
    expect read_file("out/dataset.json") is none
  })
}
