// `build --limits`, and compliance.csv.
import server/scenarios { CommandResult, read_file, run_command, write_file }
import ./february
import ./main { Summary, approved_csv, limits_header, refusal, success, tolerances_csv, with_tool }

// Ramadan starts on 8 February.
const february_csv = february.bogor_and_depok + """
  Solo,2027-02-05,04:19,18:06
  Solo,2027-02-06,04:19,18:05
  Solo,2027-02-07,04:20,18:04
  Solo,2027-02-08,04:20,18:04
  Solo,2027-02-09,04:20,18:05
  Solo,2027-02-10,04:21,18:05
  Solo,2027-02-11,04:21,18:04
  Solo,2027-02-12,04:22,18:04

  """

const ramadan_row = "maghrib,0,0,*,2027-02-08,2027-03-09\n"
const solo_rows = "*,3,3,Solo,*,*\nSubuh,0,1,solo,*,2027-02-09\nsubuh,1,0,Solo,2027-02-09,*\n"
const looser_csv = "time,earlier,later\nsubuh,1,1\nmaghrib,0,1\n"

fn build_february(limit_rows: Str, tolerances: Str = tolerances_csv) -> CommandResult {
  write_file("february.csv", february_csv)
  write_file("tolerances.csv", tolerances)
  write_file("limits.csv", limits_header + limit_rows)
  run_command("build february.csv -t tolerances.csv --limits limits.csv -o out --max-references 1")
}

test "a limit keeps Ramadan's maghribs exact, and the other times may still move" with scenarios {
  with_tool(() => {
    expect build_february(ramadan_row)
      == february.summary(ranges: 6, exceptions: 1, changed: "4 of 52", limits: (1, "0 of 15"))
    expect run_command("expand out/dataset.json --town Solo").stdout == """
      town,date,subuh,maghrib
      Solo,2027-02-05,04:19,18:06
      Solo,2027-02-06,04:20,18:06
      Solo,2027-02-07,04:20,18:05
      Solo,2027-02-08,04:20,18:04
      Solo,2027-02-09,04:21,18:05
      Solo,2027-02-10,04:21,18:05
      Solo,2027-02-11,04:21,18:04
      Solo,2027-02-12,04:22,18:04

      """
  })
}

test "where limits overlap, the least holds in each direction" with scenarios {
  with_tool(() => {
    expect build_february(solo_rows, looser_csv)
      == february.summary(ranges: 6, exceptions: 1, changed: "4 of 52", limits: (3, "4 of 16"))
    expect run_command("expand out/dataset.json --town Solo").stdout == """
      town,date,subuh,maghrib
      Solo,2027-02-05,04:19,18:06
      Solo,2027-02-06,04:20,18:06
      Solo,2027-02-07,04:20,18:05
      Solo,2027-02-08,04:20,18:05
      Solo,2027-02-09,04:20,18:05
      Solo,2027-02-10,04:21,18:05
      Solo,2027-02-11,04:21,18:04
      Solo,2027-02-12,04:22,18:04

      """
  })
}

test "the summary counts a repeated limit each time, and no blank row" with scenarios {
  with_tool(() => {
    write_file(
      "tables.csv",
      "town,date,imsak,subuh\r\n\"Banda Aceh\",2027-01-01,05:17,\"05:27\"\r\n"
        + "\"Banda Aceh\",2027-01-02,05:18,\"05:28\"\r\n",
    )
    write_file(
      "limits.csv",
      "time,earlier,later,town,from,to\r\nimsak,0,0,\"Banda Aceh\",*,\"*\"\r\n\r\n"
        + "subuh,0,0,*,2027-01-02,*\r\n,,,,,\r\nsubuh,0,0,*,2027-01-02,*\r\n",
    )
    expect run_command("build tables.csv --limits limits.csv -o out") == success(Summary {
      towns: 1,
      ranges: 2,
      changed: "0 of 4",
      limits: (3, "0 of 3"),
      period: "2027-01-01 to 2027-01-02",
    })
  })
}

test "without tolerances, a limit lets nothing move" with scenarios {
  with_tool(() => {
    write_file("limits.csv", limits_header + "*,1,1,*,*,*\n")
    expect run_command("build tables.csv --limits limits.csv -o out").exit_code == 0
    expect run_command("expand out/dataset.json") == CommandResult { stdout: approved_csv }
  })
}

test "a limit that would do nothing is refused, and nothing is written" with scenarios {
  (rows, complaint) = each(
    (
      "subuh,0,0,*,2027-02-08,2027-03-09\nmaghrib,0,0,*,2026-02-19,2026-03-20\n",
      "3: this row covers no approved time",
    ),
    (
      "*,0,0,Bogor,2027-02-04,2027-02-04\n*,0,0,Solo,2027-02-04,2027-02-04\n",
      "3: this row covers no approved time",
    ),
    ("maghrib,0,0,Sollo,*,*\n", `2: "Sollo" isn't one of the tables' towns`),
    (
      "subuh,0,0,Solo,2027-02-08,2027-03-09\nmaghrib,0,0,,2027-02-08,2027-03-09\n",
      `3: the "town" cell is blank`,
    ),
    ("", "1: there are no rows below the header"),
  )

  with_tool(() => {
    expect build_february(rows) == refusal(1, "limits.csv:{complaint}")
    expect read_file("out/dataset.json") is none
    expect run_command("build tables.csv --limits absent.csv -o out")
      == refusal(2, "absent.csv: no such file or folder")
  })
}

const compliance_header =
  "time,earlier,later,town,from,to,covered,changed,most_earlier,most_later\n"

test "compliance.csv repeats each limit, spelled as in the dataset, with its counts"
    with scenarios {
  with_tool(() => {
    expect build_february(solo_rows + ramadan_row + ramadan_row, looser_csv).exit_code == 0
    expect read_file("out/compliance.csv")
      == compliance_header
        + "*,3,3,Solo,*,*,16,3,0,1\n"
        + "subuh,0,1,Solo,*,2027-02-09,5,1,0,1\n"
        + "subuh,1,0,Solo,2027-02-09,*,4,0,0,0\n"
        + "maghrib,0,0,*,2027-02-08,2027-03-09,15,0,0,0\n".repeat(2)
  })
}

test "without limits, there's no compliance.csv" with scenarios {
  with_tool(() => {
    expect run_command("build tables.csv -t tolerances.csv -o out").exit_code == 0
    expect read_file("out/compliance.csv") is none
  })
}
