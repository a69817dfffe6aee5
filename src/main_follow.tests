// `build --follow`, and its warning.
import server/scenarios { CommandResult, read_file, run_command, write_file }
import ./february
import ./main { Summary, limits_header, refusal, success, with_tool }
import ./timetable { clock_text, parse_minute }

const imsak_csv = with_imsak(
  february.bogor_and_depok + """
    Solo,2027-02-05,04:19,18:06
    Solo,2027-02-06,04:19,18:06
    Solo,2027-02-07,04:20,18:05
    Solo,2027-02-08,04:19,18:05
    Solo,2027-02-09,04:20,18:05
    Solo,2027-02-10,04:21,18:05
    Solo,2027-02-11,04:20,18:04
    Solo,2027-02-12,04:21,18:04

    """
)

// Adds a column for imsak, which is always ten minutes before subuh.
fn with_imsak(source: Str) -> Text {
  var text = "town,date,imsak,subuh,maghrib\n"
  for line in source.lines()[1..] {
    [town, date, subuh, maghrib] = line.split(',').list() else panic("a row has four cells")
    imsak = clock_text((parse_minute(subuh) else panic("not a time")) - 10)
    text.add("{town},{date},{imsak},{subuh},{maghrib}\n")
  }

  text
}

fn build_imsak(options: Str, source: Str = imsak_csv) -> CommandResult {
  write_file("imsak.csv", source)
  write_file("tolerances.csv", "time,earlier,later\nimsak,2,2\nsubuh,0,1\n")
  run_command("build imsak.csv -t tolerances.csv {options} -o out --max-references 1")
}

test "imsak follows subuh, and its changes are counted like any others" with scenarios {
  with_tool(() => {
    expect build_imsak("--follow imsak,subuh")
      == february.summary(ranges: 9, exceptions: 0, changed: "10 of 78")
    expect run_command("expand out/dataset.json --town Solo").stdout == """
      town,date,imsak,subuh,maghrib
      Solo,2027-02-05,04:09,04:19,18:06
      Solo,2027-02-06,04:10,04:20,18:06
      Solo,2027-02-07,04:10,04:20,18:05
      Solo,2027-02-08,04:10,04:20,18:05
      Solo,2027-02-09,04:11,04:21,18:05
      Solo,2027-02-10,04:11,04:21,18:05
      Solo,2027-02-11,04:11,04:21,18:04
      Solo,2027-02-12,04:12,04:22,18:04

      """
  })
}

test "without --follow, imsak and subuh are fitted separately" with scenarios {
  with_tool(() => {
    expect build_imsak("") == february.summary(ranges: 9, exceptions: 0, changed: "8 of 78")
    expect run_command("expand out/dataset.json --town Solo").stdout == """
      town,date,imsak,subuh,maghrib
      Solo,2027-02-05,04:08,04:19,18:06
      Solo,2027-02-06,04:09,04:20,18:06
      Solo,2027-02-07,04:09,04:20,18:05
      Solo,2027-02-08,04:09,04:20,18:05
      Solo,2027-02-09,04:10,04:21,18:05
      Solo,2027-02-10,04:10,04:21,18:05
      Solo,2027-02-11,04:10,04:21,18:04
      Solo,2027-02-12,04:11,04:22,18:04

      """
  })
}

test "it's the first time that follows the second" with scenarios {
  // Solo's subuh saves an entry by moving on the 1st, but its imsak has no reason to move.
  source = "town,date,imsak,subuh\n"
    + "Bogor,2027-01-01,04:20,04:30\nBogor,2027-01-02,04:20,04:30\n"
    + "Solo,2027-01-01,04:00,04:10\nSolo,2027-01-02,04:00,04:11\n"
  (names, first_day) = each(("imsak,subuh", "04:01,04:11"), ("subuh,imsak", "04:00,04:10"))
  with_tool(() => {
    expect build_imsak("--follow {names}", source).exit_code == 0
    expect run_command("expand out/dataset.json --town Solo").stdout
      == "town,date,imsak,subuh\nSolo,2027-01-01,{first_day}\nSolo,2027-01-02,04:00,04:11\n"
  })
}

test "each day keeps its own gap, within the limits, and names match in any case" with scenarios {
  source = imsak_csv
    .replace("Solo,2027-02-07,04:10", "Solo,2027-02-07,04:09")
    .replace("Solo,2027-02-08,04:09,04:19", "Solo,2027-02-08,04:10,04:20")
    .replace("Solo,2027-02-12,04:11,04:21", "Solo,2027-02-12,04:12,04:22")
  with_tool(() => {
    write_file("limits.csv", limits_header + "*,0,0,Solo,2027-02-11,2027-02-11\n")
    expect build_imsak("--limits limits.csv --follow Imsak,SUBUH", source)
      == february.summary(ranges: 9, exceptions: 3, changed: "4 of 78", limits: (1, "0 of 3"))
    expect run_command("expand out/dataset.json --town Solo").stdout == """
      town,date,imsak,subuh,maghrib
      Solo,2027-02-05,04:09,04:19,18:06
      Solo,2027-02-06,04:10,04:20,18:06
      Solo,2027-02-07,04:09,04:20,18:05
      Solo,2027-02-08,04:10,04:20,18:05
      Solo,2027-02-09,04:11,04:21,18:05
      Solo,2027-02-10,04:11,04:21,18:05
      Solo,2027-02-11,04:10,04:20,18:04
      Solo,2027-02-12,04:12,04:22,18:04

      """
  })
}

fn frozen_warning(first: Str, second: Str) -> Text {
  "prayer-offsets: warning: {first} and {second} have no tolerance in the same direction, "
    + "so with --follow neither moves\n"
}

// Solo's times rise a day after the others', so either would save an exception by moving.
const lagging_csv = """
  town,date,imsak,subuh
  Bogor,2027-02-04,04:26,04:36
  Bogor,2027-02-05,04:26,04:36
  Bogor,2027-02-06,04:27,04:37
  Bogor,2027-02-07,04:27,04:37
  Bogor,2027-02-08,04:27,04:37
  Depok,2027-02-04,04:27,04:37
  Depok,2027-02-05,04:27,04:37
  Depok,2027-02-06,04:28,04:38
  Depok,2027-02-07,04:28,04:38
  Depok,2027-02-08,04:28,04:38
  Solo,2027-02-04,04:09,04:19
  Solo,2027-02-05,04:09,04:19
  Solo,2027-02-06,04:09,04:19
  Solo,2027-02-07,04:10,04:20
  Solo,2027-02-08,04:10,04:20

  """

test "a pair that can't use its tolerance is built exactly, with a warning" with scenarios {
  (rows, names, warning) = each(
    ("imsak,1,0\nsubuh,0,1\n", "imsak,subuh", frozen_warning("imsak", "subuh")),
    ("subuh,1,1\n", "Subuh,IMSAK", frozen_warning("subuh", "imsak")),
  )

  command = "build tables.csv -t tolerances.csv --follow {names} -o out --max-references 1"
  summary = Summary {
    towns: 3,
    ranges: 6,
    exceptions: 2,
    changed: "0 of 30",
    period: "2027-02-04 to 2027-02-08",
  }

  with_tool(() => {
    write_file("tables.csv", lagging_csv)
    write_file("tolerances.csv", "time,earlier,later\n{rows}")
    expect run_command(command) == success(summary, stderr: warning)
    expect run_command("expand out/dataset.json") == CommandResult { stdout: lagging_csv }

    // A build that fails has no warning.
    expect run_command(command) == refusal(2, "can't create out: it already exists")
  })
}

test "there's a warning just if one of a pair could move alone, but no shift suits both"
    with scenarios {
  imsak = (each(0, 1), each(0, 2))
  subuh = (each(0, 2), each(0, 1))
  rows = "imsak,{imsak.0},{imsak.1}\nsubuh,{subuh.0},{subuh.1}\nmaghrib,1,1\n"
  takers = [-2, -1, 1, 2].map(shift => {
    [imsak, subuh].count(((earlier, later)) => -earlier <= shift <= later)
  })

  warning = if takers.max() == 1 { frozen_warning("imsak", "subuh") } else { "" }
  (options, expected) = each(
    ("--follow imsak,subuh", warning),
    ("--follow imsak,subuh --limits exact.csv", warning),
    ("", ""),
  )

  with_tool(() => {
    write_file("tables.csv", imsak_csv)
    write_file("tolerances.csv", "time,earlier,later\n{rows}")
    write_file("exact.csv", limits_header + "*,0,0,*,*,*\n")
    ran = run_command("build tables.csv -t tolerances.csv {options} -o out")
    expect ran.exit_code == 0 and ran.stderr == expected
  })
}

test "a time that the tables lack can't follow or lead, and nothing is written" with scenarios {
  names = each("imsak,shubuh", "shubuh,imsak")
  with_tool(() => {
    expect build_imsak("--follow {names}")
      == refusal(1, `--follow: "shubuh" isn't one of the tables' times: imsak, subuh, maghrib`)
    expect read_file("out/dataset.json") is none
  })
}

test "--follow shows an invisible character by its code, and a file's kind is shown as it is"
    with scenarios {
  problem = "isn't one of the tables' times: subuh, maghrib"
  with_tool(() => {
    expect run_command("build tables.csv --follow su\u{200b}buh,fajr -o out")
      == refusal(1, "--follow: \"su<U+200B>buh\" {problem}")

    write_file("tolerances.csv", "time,earlier,later\nsu\u{200b}buh,0,1\n")
    expect run_command("build tables.csv -t tolerances.csv -o out")
      == refusal(1, "tolerances.csv:2: \"su\u{200b}buh\" {problem}")
  })
}

test "anything but two different names is a wrong option, and nothing is written" with scenarios {
  names = each(
    "",
    "imsak",
    "imsak,",
    ",subuh",
    "imsak,\u{a0}",
    "subuh,Subuh",
    "fajr,fajr",
    "imsak,subuh,",
    "imsak,subuh,maghrib",
  )
  with_tool(() => {
    expect build_imsak("--follow={names}")
      == refusal(2, "--follow: must name two different times, such as imsak,subuh (see --help)")
    expect read_file("out/dataset.json") is none
  })
}
