// These tests run the real main on a simulated machine, and cover the main job of `build`. Each
// main_*.tests file covers one other subject, with the `pub` helpers that are here.
import csv
import json
import random
import server/scenarios { CommandResult, read_file, run_command, write_file }
import ./timetable { clock_text, date_text }
import ./worlds { World }

// Solo lacks 3 January, and its last maghrib is well away from the others.
pub const approved_csv = """
  town,date,subuh,maghrib
  Bogor,2027-01-01,04:18,18:13
  Bogor,2027-01-02,04:19,18:13
  Bogor,2027-01-03,04:19,18:14
  Bogor,2027-01-04,04:20,18:14
  Bogor,2027-01-05,04:20,18:15
  Solo,2027-01-01,04:01,17:58
  Solo,2027-01-02,04:01,17:58
  Solo,2027-01-04,04:03,17:59
  Solo,2027-01-05,04:03,18:09

  """

pub const tolerances_csv = "time,earlier,later\nsubuh,0,1\nmaghrib,0,1\n"
pub const limits_header = "time,earlier,later,town,from,to\n"

pub fn with_tool(scene: fn()) {
  scenarios.run(
    main,
    autostart: false,
    files: [("tables.csv", approved_csv), ("tolerances.csv", tolerances_csv)],
    scene,
  )
}

pub fn refusal(exit_code: Int, message: Str) -> CommandResult {
  CommandResult { exit_code, stderr: "prayer-offsets: {message}\n" }
}

// What `build` prints. `changed` is like "1 of 18", and `limits` has the number of limits and the
// limited times that changed.
pub data Summary {
  towns: Int,
  references: Int = 1,
  ranges: Int,
  exceptions: Int = 0,
  changed: Text,
  limits: (Int, Text)? = none,
  period: Text,
  missing_days: Int = 0,
  towns_with_missing_days: Int = 0,
}

pub fn success(summary: Summary, stderr: Str = "") -> CommandResult {
  limit_lines = match summary.limits {
    some((count, changed)) => "\nLimits: {count}\nLimited times changed: {changed}"
    none => ""
  }

  stdout = """
    Towns: {summary.towns}
    Reference tables: {summary.references}
    Offset ranges: {summary.ranges}
    Exceptions: {summary.exceptions}
    Times changed: {summary.changed}{limit_lines}
    Period: {summary.period}
    Missing days: {summary.missing_days}
    Towns with missing days: {summary.towns_with_missing_days}

    """

  CommandResult { stdout, stderr }
}

test "build writes the dataset" with scenarios {
  with_tool(() => {
    expect run_command("build tables.csv -t tolerances.csv -o out").exit_code == 0
    expect read_file("out/dataset.json")
      == `{"kinds":["subuh","maghrib"],"references":[{"town":"Bogor","days":[[20819,[258,1093]],`
        + `[20820,[259,1093]],[20821,[259,1094]],[20822,[260,1094]],[20823,[260,1095]]]}],`
        + `"towns":[{"name":"Bogor","reference":0,"spans":[[20819,20823]],"adjustments":`
        + `[{"offsets":[[20819,0]],"exceptions":[]},{"offsets":[[20819,0]],"exceptions":[]}]},`
        + `{"name":"Solo","reference":0,"spans":[[20819,20820],[20822,20823]],"adjustments":`
        + `[{"offsets":[[20819,-17]],"exceptions":[]},`
        + `{"offsets":[[20819,-15]],"exceptions":[[20823,1089]]}]}]}`
  })
}

test "build accounts for every change" with scenarios {
  with_tool(() => {
    expect run_command("build tables.csv -t tolerances.csv -o out") == success(Summary {
      towns: 2,
      ranges: 4,
      exceptions: 1,
      changed: "1 of 18",
      period: "2027-01-01 to 2027-01-05",
      missing_days: 1,
      towns_with_missing_days: 1,
    })

    expect read_file("out/changes.csv")
      == "town,date,time,approved,shown,minutes,direction\nSolo,2027-01-02,subuh,04:01,04:02,1,later\n"
    expect read_file("out/exceptions.csv")
      == "town,date,time,shown,reason\nSolo,2027-01-05,maghrib,18:09,the offset is 9 min too early\n"
    expect read_file("out/towns.csv")
      == "town,reference,days,missing_days,ranges,exceptions,changed,most_earlier,most_later\n"
        + "Bogor,Bogor,5,0,2,0,0,0,0\nSolo,Bogor,4,1,2,1,1,0,1\n"
  })
}

// Pare-Pare has a gap, and the file is cut off after Solo's second day.
const leap_csv = """
  town,date,subuh,maghrib
  Bogor,2028-02-27,04:41,18:16
  Bogor,2028-02-28,04:41,18:15
  Bogor,2028-02-29,04:42,18:15
  Bogor,2028-03-01,04:42,18:14
  Pare-Pare,2028-02-27,04:53,18:24
  Pare-Pare,2028-02-29,04:54,18:23
  Pare-Pare,2028-03-01,04:54,18:22
  Solo,2028-02-27,04:25,18:01
  Solo,2028-02-28,04:25,18:00

  """

test "missing days are announced, and still allowed" with scenarios {
  with_tool(() => {
    write_file("leap.csv", leap_csv)
    expect run_command("build leap.csv -o out --max-references 1") == success(Summary {
      towns: 3,
      ranges: 6,
      changed: "0 of 18",
      period: "2028-02-27 to 2028-03-01",
      missing_days: 3,
      towns_with_missing_days: 2,
    })

    expect run_command("expand out/dataset.json --town pare-pare")
      == CommandResult { stdout: "town,date,subuh,maghrib\n{leap_csv.lines()[5..8].join("\n")}\n" }
  })
}

test "the period may run from the first date there is to the last" with scenarios {
  with_tool(() => {
    write_file("far.csv", "town,date,subuh\nBogor,9999-12-31,04:18\nSolo,0000-01-01,04:01\n")
    expect run_command("build far.csv -o out").stdout.lines()[5..]
      == ["Period: 0000-01-01 to 9999-12-31", "Missing days: 7304848", "Towns with missing days: 2"]
  })
}

// Makes 20 days for 14 towns whose times each drift at their own pace, so no town suits another.
fn unrelated_towns_csv() -> Text {
  var text = "town,date,subuh,isya\n"
  for town in 0..14 {
    for day in 0..20 {
      (subuh, isya) = (clock_text(240 + town * day), clock_text(1100 + town * day))
      text.add("Town {town},{date_text(day)},{subuh},{isya}\n")
    }
  }

  text
}

test "there are at most --max-references reference tables, or else 12" with scenarios {
  (option, most) = each(("--max-references 1", 1), ("--max-references 13", 13), ("", 12))
  with_tool(() => {
    write_file("unrelated.csv", unrelated_towns_csv())
    expect run_command("build unrelated.csv -o out {option}").exit_code == 0
    saved = json.decode<Dataset>(read_file("out/dataset.json") else panic("it was built"))
    expect saved.references.size == most
  })
}

// Writes the world's rows, shuffled, to two files with different separators, and its tolerances in
// another order than the tables' columns.
fn write_world(world: World, seed: u8) {
  Approved { kinds, tables: timetables } = world.approved()
  var rows = List<Text>(), stated = List<Text>(), rng = random.new(u64(seed))
  for table in timetables {
    for day, times in table.days {
      rows.push("{table.town},{date_text(day)},{times.map(time => clock_text(time)).join(",")}\n")
    }
  }

  for kind, (earlier, later) in world.minutes { stated.push("{kinds[kind]},{earlier},{later}\n") }

  rng.shuffle(edit rows)
  rng.shuffle(edit stated)
  header = "town,date,{kinds.join(",")}\n"
  write_file("first.csv", header + rows[..rows.size / 2].join(""))
  write_file("second.csv", (header + rows[rows.size / 2..].join("")).replace(",", ";"))
  write_file("tolerances.csv", "time,earlier,later\n" + stated.join(""))
}

test "from any files, what's shown keeps the rules, and each change is listed" (
  world: World,
  seed: u8,
) with scenarios {
  approved = world.approved()
  if approved.tables.sum(table => table.days.size) < 2 { return }  // Each file needs a row.

  with_tool(() => {
    write_world(world, seed)
    option = if world.follow() is some(pair) {
      "--follow {approved.kinds[pair.follower]},{approved.kinds[pair.leader]}"
    } else {
      ""
    }

    expect run_command("build first.csv second.csv -t tolerances.csv -o out {option}").exit_code
      == 0
    shown = csv.rows(run_command("expand out/dataset.json").stdout, ',')

    var line = 1, changes = List<Text>()
    for table in approved.tables {
      for day, times in table.days {
        expect shown[line][0] == table.town and shown[line][1] == date_text(day)
        expect shown[line][2..].is_sorted()
        var shifts = List<Int>()
        for kind, was in times {
          cell = shown[line][2 + kind]
          shift = (timetable.parse_minute(cell) else panic("not a time")) - was
          expect -world.minutes[kind].0 <= shift <= world.minutes[kind].1
          shifts.push(shift)
          if shift == 0 { continue }
          place = "{table.town},{date_text(day)},{approved.kinds[kind]}"
          direction = if shift < 0 { "earlier" } else { "later" }
          changes.push("{place},{clock_text(was)},{cell},{shift.abs()},{direction}")
        }

        if world.follow() is some(pair) { expect shifts[pair.follower] == shifts[pair.leader] }
        line += 1
      }
    }

    expect shown.size == line
    expect (read_file("out/changes.csv") else "").lines()[1..].join("\n") == changes.join("\n")
  })
}

test "from any files, the summary counts the days that have no row, as towns.csv does" (
  world: World,
  seed: u8,
) with scenarios {
  timetables = world.approved().tables
  days = timetables.flat_map(table => table.days.keys()).sorted()
  [first, .., last] = days else return  // Each file needs a row.

  var missing = List.filled(timetables.size, 0)
  for day in first..=last {
    for at, table in timetables { missing[at] += Int(not table.days.has(day)) }
  }

  with_tool(() => {
    write_world(world, seed)
    expect run_command("build first.csv second.csv -o out").stdout.lines()[5..] == [
      "Period: 1970-01-0{first + 1} to 1970-01-0{last + 1}",
      "Missing days: {missing.sum()}",
      "Towns with missing days: {missing.count(count => count > 0)}",
    ]
    expect csv.rows(read_file("out/towns.csv") else "", ',')[1..].map(row => row[3])
      == missing.map(count => "{count}")
  })
}
