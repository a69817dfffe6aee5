// Whole editions, byte for byte. Apps and publishers already have files like these, so a change to
// the program mustn't alter them by accident.
import server/scenarios { read_file, run_command, write_file }
import ./main { Summary, limits_header, refusal, success, with_tool }

const west_csv = """
  town,date,subuh,maghrib
  Depok,2027-01-01,04:19,18:12
  Depok,2027-01-02,04:20,18:12
  Depok,2027-01-03,04:20,18:13
  Depok,2027-01-04,04:21,18:13
  Bogor,2027-01-01,04:18,18:13
  Bogor,2027-01-02,04:19,18:13
  Bogor,2027-01-03,04:19,18:14
  Bogor,2027-01-04,04:20,18:14

  """

test "a spreadsheet's export and a plain file make one edition, with their gaps" with scenarios {
  east_csv = "\u{feff}Town;Date;Subuh;Maghrib\r\nSolo;2027-01-05;4:03;18:00\r\n"
    + " Solo ;2027-01-01; 4:01;17:58\r\n;;;\r\n"
    + "Solo;2027-01-04;4:03;17:59\r\nSolo;2027-01-02;4:02;17:58\r\n"
  with_tool(() => {
    write_file("east.csv", east_csv)
    write_file("west.csv", west_csv)
    expect run_command("build east.csv west.csv -o edition --max-references 1") == success(Summary {
      towns: 3,
      ranges: 6,
      exceptions: 2,
      changed: "0 of 24",
      period: "2027-01-01 to 2027-01-05",
      missing_days: 3,
      towns_with_missing_days: 3,
    })

    expect run_command("build west.csv -o edition")
      == refusal(2, "can't create edition: it already exists")
    expect read_file("edition/dataset.json")
      == `{"kinds":["subuh","maghrib"],"references":[{"town":"Bogor",`
        + `"days":[[20819,[258,1093]],[20820,[259,1093]],[20821,[259,1094]],`
        + `[20822,[260,1094]]]}],`
        + `"towns":[`
        + `{"name":"Bogor","reference":0,"spans":[[20819,20822]],"adjustments":[`
        + `{"offsets":[[20819,0]],"exceptions":[]},{"offsets":[[20819,0]],"exceptions":[]}]},`
        + `{"name":"Depok","reference":0,"spans":[[20819,20822]],"adjustments":[`
        + `{"offsets":[[20819,1]],"exceptions":[]},{"offsets":[[20819,-1]],"exceptions":[]}]},`
        + `{"name":"Solo","reference":0,"spans":[[20819,20820],[20822,20823]],"adjustments":[`
        + `{"offsets":[[20819,-17]],"exceptions":[[20823,243]]},`
        + `{"offsets":[[20819,-15]],"exceptions":[[20823,1080]]}]}]}`
    expect read_file("edition/changes.csv") == """
      town,date,time,approved,shown,minutes,direction

      """
    expect read_file("edition/exceptions.csv") == """
      town,date,time,shown,reason
      Solo,2027-01-05,subuh,04:03,the reference lacks this day
      Solo,2027-01-05,maghrib,18:00,the reference lacks this day

      """
    expect read_file("edition/towns.csv") == """
      town,reference,days,missing_days,ranges,exceptions,changed,most_earlier,most_later
      Bogor,Bogor,4,1,2,0,0,0,0
      Depok,Bogor,4,1,2,0,0,0,0
      Solo,Bogor,4,1,2,2,0,0,0

      """
    expect run_command("expand edition/dataset.json").stdout == """
      town,date,subuh,maghrib
      Bogor,2027-01-01,04:18,18:13
      Bogor,2027-01-02,04:19,18:13
      Bogor,2027-01-03,04:19,18:14
      Bogor,2027-01-04,04:20,18:14
      Depok,2027-01-01,04:19,18:12
      Depok,2027-01-02,04:20,18:12
      Depok,2027-01-03,04:20,18:13
      Depok,2027-01-04,04:21,18:13
      Solo,2027-01-01,04:01,17:58
      Solo,2027-01-02,04:02,17:58
      Solo,2027-01-04,04:03,17:59
      Solo,2027-01-05,04:03,18:00

      """
  })
}

// Makes tables from 1 January. Bogor and Depok have the same two times every day.
fn five_days(kinds: Str, bogor: Str, depok: Str, solo: [Str; 5]) -> Text {
  var text = "town,date,{kinds}\n"
  for (town, days) in [("Bogor", [bogor; 5]), ("Depok", [depok; 5]), ("Solo", solo)] {
    for at, times in days { text.add("{town},2027-01-0{at + 1},{times}\n") }
  }

  text
}

test "two times that could meet share the minutes between them" with scenarios {
  solo = ["05:14,05:30", "05:10,05:15", "05:14,05:30", "05:12,05:17", "05:14,05:30"]
  with_tool(() => {
    write_file("tables.csv", five_days("terbit,dhuha", "05:30,06:00", "05:31,06:01", solo))
    write_file("tolerances.csv", "time,earlier,later\nterbit,0,4\ndhuha,4,0\n")
    expect run_command("build tables.csv -t tolerances.csv -o edition --max-references 1")
      == success(Summary {
        towns: 3,
        ranges: 6,
        exceptions: 3,
        changed: "1 of 30",
        period: "2027-01-01 to 2027-01-05",
      })

    expect read_file("edition/dataset.json")
      == `{"kinds":["terbit","dhuha"],"references":[{"town":"Bogor",`
        + `"days":[[20819,[330,360]],[20820,[330,360]],[20821,[330,360]],[20822,[330,360]],`
        + `[20823,[330,360]]]}],`
        + `"towns":[`
        + `{"name":"Bogor","reference":0,"spans":[[20819,20823]],"adjustments":[`
        + `{"offsets":[[20819,0]],"exceptions":[]},{"offsets":[[20819,0]],"exceptions":[]}]},`
        + `{"name":"Depok","reference":0,"spans":[[20819,20823]],"adjustments":[`
        + `{"offsets":[[20819,1]],"exceptions":[]},{"offsets":[[20819,1]],"exceptions":[]}]},`
        + `{"name":"Solo","reference":0,"spans":[[20819,20823]],"adjustments":[`
        + `{"offsets":[[20819,-16]],"exceptions":[[20820,310]]},`
        + `{"offsets":[[20819,-30]],"exceptions":[[20820,315],[20822,317]]}]}]}`
    expect read_file("edition/changes.csv") == """
      town,date,time,approved,shown,minutes,direction
      Solo,2027-01-04,terbit,05:12,05:14,2,later

      """
    expect read_file("edition/exceptions.csv") == """
      town,date,time,shown,reason
      Solo,2027-01-02,terbit,05:10,the offset is 4 min too late
      Solo,2027-01-02,dhuha,05:15,the offset is 15 min too late
      Solo,2027-01-04,dhuha,05:17,the offset is 13 min too late

      """
    expect read_file("edition/towns.csv") == """
      town,reference,days,missing_days,ranges,exceptions,changed,most_earlier,most_later
      Bogor,Bogor,5,0,2,0,0,0,0
      Depok,Bogor,5,0,2,0,0,0,0
      Solo,Bogor,5,0,2,3,1,0,2

      """
    expect run_command("expand edition/dataset.json --town Solo").stdout == """
      town,date,terbit,dhuha
      Solo,2027-01-01,05:14,05:30
      Solo,2027-01-02,05:10,05:15
      Solo,2027-01-03,05:14,05:30
      Solo,2027-01-04,05:14,05:17
      Solo,2027-01-05,05:14,05:30

      """
  })
}

test "a limit on a follower keeps both of the pair exact" with scenarios {
  solo = ["03:51,04:01", "03:50,04:00", "03:51,04:01", "03:50,04:00", "03:51,04:01"]
  limit_rows = "imsak,0,0,Bogor,*,*\nimsak,0,0,Solo,2027-01-04,2027-01-04\n"
  options = "-t tolerances.csv --limits limits.csv --follow imsak,subuh --max-references 1"
  with_tool(() => {
    write_file("tables.csv", five_days("imsak,subuh", "04:08,04:18", "04:09,04:19", solo))
    write_file("tolerances.csv", "time,earlier,later\nimsak,0,1\nsubuh,0,1\n")
    write_file("limits.csv", limits_header + limit_rows)
    expect run_command("build tables.csv {options} -o edition") == success(Summary {
      towns: 3,
      ranges: 6,
      exceptions: 2,
      changed: "2 of 30",
      limits: (2, "0 of 6"),
      period: "2027-01-01 to 2027-01-05",
    })

    expect read_file("edition/dataset.json")
      == `{"kinds":["imsak","subuh"],"references":[{"town":"Bogor",`
        + `"days":[[20819,[248,258]],[20820,[248,258]],[20821,[248,258]],[20822,[248,258]],`
        + `[20823,[248,258]]]}],`
        + `"towns":[`
        + `{"name":"Bogor","reference":0,"spans":[[20819,20823]],"adjustments":[`
        + `{"offsets":[[20819,0]],"exceptions":[]},{"offsets":[[20819,0]],"exceptions":[]}]},`
        + `{"name":"Depok","reference":0,"spans":[[20819,20823]],"adjustments":[`
        + `{"offsets":[[20819,1]],"exceptions":[]},{"offsets":[[20819,1]],"exceptions":[]}]},`
        + `{"name":"Solo","reference":0,"spans":[[20819,20823]],"adjustments":[`
        + `{"offsets":[[20819,-17]],"exceptions":[[20822,230]]},`
        + `{"offsets":[[20819,-17]],"exceptions":[[20822,240]]}]}]}`
    expect read_file("edition/changes.csv") == """
      town,date,time,approved,shown,minutes,direction
      Solo,2027-01-02,imsak,03:50,03:51,1,later
      Solo,2027-01-02,subuh,04:00,04:01,1,later

      """
    expect read_file("edition/exceptions.csv") == """
      town,date,time,shown,reason
      Solo,2027-01-04,imsak,03:50,the offset is 1 min too late
      Solo,2027-01-04,subuh,04:00,the offset is 1 min too late

      """
    expect read_file("edition/towns.csv") == """
      town,reference,days,missing_days,ranges,exceptions,changed,most_earlier,most_later
      Bogor,Bogor,5,0,2,0,0,0,0
      Depok,Bogor,5,0,2,0,0,0,0
      Solo,Bogor,5,0,2,2,2,0,1

      """
    expect read_file("edition/compliance.csv") == """
      time,earlier,later,town,from,to,covered,changed,most_earlier,most_later
      imsak,0,0,Bogor,*,*,5,0,0,0
      imsak,0,0,Solo,2027-01-04,2027-01-04,1,0,0,0

      """
    expect run_command("expand edition/dataset.json --town Solo").stdout == """
      town,date,imsak,subuh
      Solo,2027-01-01,03:51,04:01
      Solo,2027-01-02,03:51,04:01
      Solo,2027-01-03,03:51,04:01
      Solo,2027-01-04,03:50,04:00
      Solo,2027-01-05,03:51,04:01

      """
  })
}
