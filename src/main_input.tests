// Mistakes in a file or on the command line.
import server/scenarios { read_file, run_command, write_file }
import ./main { limits_header, refusal, with_tool }

test "a mistake is reported with its file and line, and nothing is written" with scenarios {
  with_tool(() => {
    write_file("more.csv", "town,date,subuh,maghrib\nSolo,2027-01-01,04:01,17:58\n")
    expect run_command("build tables.csv more.csv -o out")
      == refusal(1, "more.csv:2: Solo already has a row for 2027-01-01")
    expect run_command("build tables.csv -t more.csv -o out")
      == refusal(1, "more.csv:1: the header must be time, earlier, later")
    expect run_command("build absent.csv -o out")
      == refusal(2, "absent.csv: no such file or folder")
    expect run_command("build tables.csv -o out --max-references 0").exit_code == 2
    expect read_file("out/dataset.json") is none
  })
}

test "a carriage return in quotes is refused in any file, and nothing is written" with scenarios {
  start = "town,date,imsak,subuh\n"
  ditto_rows = "\",2027-01-02,04:01,04:11\r\",2027-01-03,04:02,04:12\n"
  (given_as, text, line) = each(
    ("", "{start}Solo,2027-01-01,04:00,04:10\n{ditto_rows}", 3),
    ("", "{start}\"Banda\rAceh\",2027-01-01,05:17,05:27\n", 2),
    ("", "town,date,\"subuh\r\"\nSolo,2027-01-01,04:10\n", 1),
    ("tables.csv -t", "time,earlier,later\nsubuh,0,1\n\"maghrib\r\",1,0\n", 3),
    ("tables.csv --limits", "{limits_header}subuh,0,0,\"Solo\r\",*,*\n", 2),
  )

  with_tool(() => {
    write_file("bad.csv", text)
    expect run_command("build {given_as} bad.csv -o out")
      == refusal(1, "bad.csv:{line}: a cell has the line break \"<U+000D>\" in it")
    expect read_file("out/dataset.json") is none
  })
}

test "an option that's given twice is refused, and not ignored" with scenarios {
  (command, option) = each(
    ("build tables.csv -t strict.csv -t tolerances.csv -o out", "--tolerances"),
    ("build tables.csv --limits first.csv --limits second.csv -o out", "--limits"),
    ("build tables.csv --follow subuh,maghrib --follow subuh,maghrib -o out", "--follow"),
    ("build tables.csv -o first -o out", "--out"),
    ("build tables.csv -o out --max-references 1 --max-references 2", "--max-references"),
    ("expand built/dataset.json --town Bogor --town Solo", "--town"),
  )

  with_tool(() => {
    write_file("strict.csv", "time,earlier,later\nsubuh,0,0\n")
    expect run_command("build tables.csv -o built").exit_code == 0
    expect run_command(command) == refusal(2, "{option} was given twice (see --help)")
    expect read_file("out/dataset.json") is none
  })
}
