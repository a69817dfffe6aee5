// What `expand` prints, and what it refuses.
import server/scenarios { CommandResult, read_file, run_command, write_file }
import ./main { approved_csv, refusal, with_tool }

test "with no tolerances, expand gives back the approved file" with scenarios {
  with_tool(() => {
    expect run_command("build tables.csv -o out").exit_code == 0
    expect run_command("expand out/dataset.json") == CommandResult { stdout: approved_csv }
    expect run_command("expand out/dataset.json --town Solo").stdout.lines().size == 5
    expect run_command("expand out/dataset.json --town Medan")
      == refusal(1, "out/dataset.json has no town named Medan")
    expect run_command("expand tables.csv").stderr.contains("tables.csv is damaged")
  })
}

test "expand prints nothing if a later town is damaged, unless it's left out" with scenarios {
  with_tool(() => {
    expect run_command("build tables.csv -o out").exit_code == 0
    saved = read_file("out/dataset.json") else ""
    write_file("bad.json", saved.replace(`"Solo","reference":0`, `"Solo","reference":7`))
    expect run_command("expand bad.json")
      == refusal(1, "bad.json is damaged: Solo has no reference")
    expect run_command("expand bad.json --town bogor").stdout.lines() == approved_csv.lines()[..6]
  })
}

test "expand prints nothing if an edit has put a day's times out of order" with scenarios {
  edited = `{"kinds":["subuh","maghrib"],"references":[{"town":"Bogor",`
    + `"days":[[20819,[258,1093]],[20820,[259,1093]]]}],`
    + `"towns":[`
    + `{"name":"Bogor","reference":0,"spans":[[20819,20820]],"adjustments":[`
    + `{"offsets":[[20819,0]],"exceptions":[]},{"offsets":[[20819,0]],"exceptions":[]}]},`
    + `{"name":"Solo","reference":0,"spans":[[20819,20820]],"adjustments":[`
    + `{"offsets":[[20819,-17]],"exceptions":[]},`
    + `{"offsets":[[20819,-15]],"exceptions":[[20820,109]]}]}]}`
  with_tool(() => {
    write_file("dataset.json", edited)
    expect run_command("expand dataset.json")
      == refusal(1, "dataset.json is damaged: Solo has times out of order on 2027-01-02")
  })
}
